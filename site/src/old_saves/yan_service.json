{"pieces":[{"id":1,"title":"","original_key":{"signature":0,"mode":"major"},"parts":[{"id":0,"name":"Soprano","range":{"low":{"letter":"e","accidental":0,"octave":4},"high":{"letter":"e","accidental":0,"octave":5}}},{"id":1,"name":"Alto","range":{"low":{"letter":"b","accidental":0,"octave":3},"high":{"letter":"b","accidental":0,"octave":4}}},{"id":2,"name":"Tenor","range":{"low":{"letter":"e","accidental":0,"octave":3},"high":{"letter":"e","accidental":0,"octave":4}}},{"id":3,"name":"Bass","range":{"low":{"letter":"g","accidental":0,"octave":2},"high":{"letter":"c","accidental":0,"octave":4}}}],"instruments":["trumpet_b_flat"],"seats":[[0,0],[1,1],[2,2],[3,3]]}],"singers":[{"id":0,"name":"Yan","range":{"low":{"letter":"c","accidental":0,"octave":4},"high":{"letter":"g","accidental":0,"octave":5}},"is_here":true},{"id":1,"name":"Altos","range":{"low":{"letter":"g","accidental":0,"octave":3},"high":{"letter":"d","accidental":0,"octave":5}},"is_here":true},{"id":2,"name":"Tenors","range":{"low":{"letter":"c","accidental":0,"octave":3},"high":{"letter":"g","accidental":0,"octave":4}},"is_here":true},{"id":3,"name":"Basses","range":{"low":{"letter":"f","accidental":0,"octave":2},"high":{"letter":"d","accidental":0,"octave":4}},"is_here":true}],"coverage":"someone","organist":"any_key"}