{"title":"Sunday’s anthem","original_key":{"signature":1,"mode":"major"},"parts":[{"id":1,"name":"Soprano","range":{"low":{"letter":"e","accidental":0,"octave":4},"high":{"letter":"g","accidental":0,"octave":5}},"first_note":{"letter":"b","accidental":0,"octave":4}},{"id":2,"name":"Alto","range":{"low":{"letter":"b","accidental":0,"octave":3},"high":{"letter":"c","accidental":0,"octave":5}},"first_note":{"letter":"g","accidental":0,"octave":4}},{"id":3,"name":"Tenor","range":{"low":{"letter":"f","accidental":1,"octave":3},"high":{"letter":"g","accidental":0,"octave":4}},"first_note":{"letter":"d","accidental":0,"octave":4}},{"id":4,"name":"Bass","range":{"low":{"letter":"b","accidental":0,"octave":2},"high":{"letter":"c","accidental":0,"octave":4}},"first_note":{"letter":"g","accidental":0,"octave":3}}],"singers":[{"id":1,"name":"Amara","part_id":1,"range":{"low":{"letter":"c","accidental":0,"octave":4},"high":{"letter":"a","accidental":0,"octave":5}},"is_here":true},{"id":2,"name":"June","part_id":1,"range":{"low":{"letter":"a","accidental":0,"octave":3},"high":{"letter":"f","accidental":0,"octave":5}},"is_here":true},{"id":3,"name":"Ruth","part_id":2,"range":{"low":{"letter":"f","accidental":0,"octave":3},"high":{"letter":"c","accidental":0,"octave":5}},"is_here":true},{"id":4,"name":"Mei","part_id":2,"range":{"low":{"letter":"g","accidental":0,"octave":3},"high":{"letter":"d","accidental":0,"octave":5}},"is_here":true},{"id":5,"name":"Tomás","part_id":3,"range":{"low":{"letter":"c","accidental":0,"octave":3},"high":{"letter":"a","accidental":0,"octave":4}},"is_here":false},{"id":6,"name":"Ben","part_id":3,"range":{"low":{"letter":"c","accidental":0,"octave":3},"high":{"letter":"f","accidental":0,"octave":4}},"is_here":true},{"id":7,"name":"Idris","part_id":3,"range":{"low":{"letter":"b","accidental":-1,"octave":2},"high":{"letter":"e","accidental":-1,"octave":4}},"is_here":true},{"id":8,"name":"Walter","part_id":4,"range":{"low":{"letter":"e","accidental":0,"octave":2},"high":{"letter":"c","accidental":0,"octave":4}},"is_here":true},{"id":9,"name":"Kofi","part_id":4,"range":{"low":{"letter":"g","accidental":0,"octave":2},"high":{"letter":"e","accidental":0,"octave":4}},"is_here":true}],"coverage":"someone","instruments":["trumpet_b_flat"]}