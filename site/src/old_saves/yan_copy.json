{"service":{"pieces":[{"id":1,"title":"Sunday’s anthem","original_key":{"signature":1,"mode":"major"},"parts":[{"id":1,"name":"Soprano","range":{"low":{"letter":"e","accidental":0,"octave":4},"high":{"letter":"g","accidental":0,"octave":5}},"first_note":{"letter":"b","accidental":0,"octave":4}},{"id":2,"name":"Alto","range":{"low":{"letter":"b","accidental":0,"octave":3},"high":{"letter":"c","accidental":0,"octave":5}},"first_note":{"letter":"g","accidental":0,"octave":4}},{"id":3,"name":"Tenor","range":{"low":{"letter":"f","accidental":1,"octave":3},"high":{"letter":"g","accidental":0,"octave":4}},"first_note":{"letter":"d","accidental":0,"octave":4}},{"id":4,"name":"Bass","range":{"low":{"letter":"b","accidental":0,"octave":2},"high":{"letter":"c","accidental":0,"octave":4}},"first_note":{"letter":"g","accidental":0,"octave":3}}],"instruments":["trumpet_b_flat"],"seats":[[1,1],[2,1],[3,2],[4,2],[5,3],[6,3],[7,3],[8,4],[9,4],[10,3]]},{"id":2,"title":"Hymn","original_key":{"signature":1,"mode":"major"},"parts":[{"id":1,"name":"Soprano","range":{"low":{"letter":"e","accidental":0,"octave":4},"high":{"letter":"g","accidental":0,"octave":5}}},{"id":2,"name":"Alto","range":{"low":{"letter":"b","accidental":0,"octave":3},"high":{"letter":"c","accidental":0,"octave":5}}},{"id":3,"name":"Tenor","range":{"low":{"letter":"f","accidental":1,"octave":3},"high":{"letter":"g","accidental":0,"octave":4}}},{"id":4,"name":"Bass","range":{"low":{"letter":"b","accidental":0,"octave":2},"high":{"letter":"c","accidental":0,"octave":4}}}],"instruments":["trumpet_b_flat"],"seats":[[1,1],[2,1],[3,2],[4,2],[5,3],[6,3],[7,3],[8,4],[9,4],[10,3]]}],"singers":[{"id":1,"name":"Amara","range":{"low":{"letter":"c","accidental":0,"octave":4},"high":{"letter":"a","accidental":0,"octave":5}},"is_here":true},{"id":2,"name":"June","range":{"low":{"letter":"a","accidental":0,"octave":3},"high":{"letter":"f","accidental":0,"octave":5}},"is_here":true},{"id":3,"name":"Ruth","range":{"low":{"letter":"f","accidental":0,"octave":3},"high":{"letter":"c","accidental":0,"octave":5}},"is_here":true},{"id":4,"name":"Mei","range":{"low":{"letter":"g","accidental":0,"octave":3},"high":{"letter":"d","accidental":0,"octave":5}},"is_here":true},{"id":5,"name":"Tomás","range":{"low":{"letter":"c","accidental":0,"octave":3},"high":{"letter":"a","accidental":0,"octave":4}},"is_here":false},{"id":6,"name":"Ben","range":{"low":{"letter":"c","accidental":0,"octave":3},"high":{"letter":"f","accidental":0,"octave":4}},"is_here":true},{"id":7,"name":"Idris","range":{"low":{"letter":"b","accidental":-1,"octave":2},"high":{"letter":"e","accidental":-1,"octave":4}},"is_here":true},{"id":8,"name":"Walter","range":{"low":{"letter":"e","accidental":0,"octave":2},"high":{"letter":"c","accidental":0,"octave":4}},"is_here":true},{"id":9,"name":"Kofi","range":{"low":{"letter":"g","accidental":0,"octave":2},"high":{"letter":"e","accidental":0,"octave":4}},"is_here":true},{"id":10,"name":"Lev","is_here":true,"lone_note":{"low":{"letter":"c","accidental":0,"octave":3}}}],"coverage":"someone","organist":"up_to_3"},"picks":{"stet_version":2,"shifts":[[1,-2]]}}