{"title":"Midnight Request Line","curve":{"levels":[14,15,16,17,18,19,20,21,22,23,24,25,26,27,28,29,30,31,32,32,33,34,34,35,35,36,37,37,38,38,39,39,40,41,41,42,42,43,44,44,45,45,46,46,50,53,56,59,63,66,69,72,73,73,73,73,74,74,74,74,75,75,75,75,76,76,76,76,76,72,68,64,60,56,52,48,44,45,46,47,47,48,49,49,50,51,51,52,53,54,54,55,56,56,57,58,58,59,60,60,57,54,51,48,45,42,39,36,33,30,28,29,30,31,32,33,34,35,35,36,37,38,39,40,41,42,42,49,55,62,68,75,81,88,94,100,99,99,99,99,98,98,98,98,98,97,97,97,97,96,96,96,96,96,95,95,95,95,94,94,94,94,94,89,85,81,77,72,68,64,60,56,53,51,49,47,45,42,40,38,36,34,31,29,27,25,23,20,18,16,14,12]},"bars":64,"phrase_bars":4,"tempo":120,"home_key":{"tonic":9,"scale":"minor"},"loops":[{"slot":0,"name":"Heartbeat","instrument":"kit","bars":1,"octave":0,"notes":[{"row":0,"step":0,"length":1},{"row":0,"step":8,"length":1},{"row":4,"step":4,"length":1},{"row":4,"step":12,"length":1}]},{"slot":1,"name":"Big beat","instrument":"kit","bars":1,"octave":0,"notes":[{"row":0,"step":0,"length":1},{"row":0,"step":4,"length":1},{"row":0,"step":8,"length":1},{"row":0,"step":12,"length":1},{"row":2,"step":4,"length":1},{"row":2,"step":12,"length":1},{"row":3,"step":4,"length":1},{"row":3,"step":12,"length":1},{"row":4,"step":0,"length":1},{"row":4,"step":1,"length":1},{"row":4,"step":3,"length":1},{"row":4,"step":4,"length":1},{"row":4,"step":5,"length":1},{"row":4,"step":7,"length":1},{"row":4,"step":8,"length":1},{"row":4,"step":9,"length":1},{"row":4,"step":11,"length":1},{"row":4,"step":12,"length":1},{"row":4,"step":13,"length":1},{"row":4,"step":15,"length":1},{"row":5,"step":2,"length":1},{"row":5,"step":6,"length":1},{"row":5,"step":10,"length":1},{"row":5,"step":14,"length":1}]},{"slot":2,"name":"Long notes","instrument":"round_bass","bars":4,"octave":0,"notes":[{"row":7,"step":0,"length":14},{"row":5,"step":16,"length":14},{"row":9,"step":32,"length":14},{"row":6,"step":48,"length":12},{"row":6,"step":60,"length":2},{"row":8,"step":62,"length":2}]},{"slot":3,"name":"Motor bass","instrument":"saw_bass","bars":4,"octave":0,"notes":[{"row":7,"step":0,"length":1},{"row":7,"step":2,"length":1},{"row":14,"step":4,"length":1},{"row":7,"step":6,"length":1},{"row":7,"step":8,"length":1},{"row":7,"step":10,"length":1},{"row":14,"step":12,"length":1},{"row":7,"step":14,"length":1},{"row":5,"step":16,"length":1},{"row":5,"step":18,"length":1},{"row":12,"step":20,"length":1},{"row":5,"step":22,"length":1},{"row":5,"step":24,"length":1},{"row":5,"step":26,"length":1},{"row":12,"step":28,"length":1},{"row":5,"step":30,"length":1},{"row":9,"step":32,"length":1},{"row":9,"step":34,"length":1},{"row":13,"step":36,"length":1},{"row":9,"step":38,"length":1},{"row":9,"step":40,"length":1},{"row":9,"step":42,"length":1},{"row":13,"step":44,"length":1},{"row":9,"step":46,"length":1},{"row":6,"step":48,"length":1},{"row":6,"step":50,"length":1},{"row":13,"step":52,"length":1},{"row":6,"step":54,"length":1},{"row":6,"step":56,"length":1},{"row":6,"step":58,"length":1},{"row":8,"step":60,"length":1},{"row":8,"step":62,"length":1}]},{"slot":4,"name":"Haze","instrument":"pad","bars":4,"octave":0,"notes":[{"row":0,"step":0,"length":16},{"row":5,"step":16,"length":16},{"row":2,"step":32,"length":16},{"row":6,"step":48,"length":16}]},{"slot":5,"name":"Stabs","instrument":"stab","bars":4,"octave":0,"notes":[{"row":0,"step":0,"length":2},{"row":0,"step":3,"length":2},{"row":0,"step":6,"length":2},{"row":0,"step":10,"length":2},{"row":5,"step":16,"length":2},{"row":5,"step":19,"length":2},{"row":5,"step":22,"length":2},{"row":5,"step":26,"length":2},{"row":2,"step":32,"length":2},{"row":2,"step":35,"length":2},{"row":2,"step":38,"length":2},{"row":2,"step":42,"length":2},{"row":6,"step":48,"length":2},{"row":6,"step":51,"length":2},{"row":6,"step":54,"length":2},{"row":6,"step":58,"length":2},{"row":6,"step":61,"length":2}]},{"slot":6,"name":"Verse tune","instrument":"pluck","bars":4,"octave":0,"notes":[{"row":4,"step":2,"length":1},{"row":7,"step":4,"length":1},{"row":4,"step":6,"length":1},{"row":9,"step":8,"length":2},{"row":8,"step":11,"length":1},{"row":7,"step":12,"length":2},{"row":5,"step":18,"length":1},{"row":7,"step":20,"length":1},{"row":5,"step":22,"length":1},{"row":9,"step":24,"length":2},{"row":7,"step":27,"length":1},{"row":5,"step":28,"length":2},{"row":4,"step":34,"length":1},{"row":6,"step":36,"length":1},{"row":4,"step":38,"length":1},{"row":9,"step":40,"length":2},{"row":8,"step":43,"length":1},{"row":6,"step":44,"length":2},{"row":8,"step":48,"length":2},{"row":7,"step":51,"length":1},{"row":6,"step":52,"length":2},{"row":3,"step":55,"length":1},{"row":6,"step":56,"length":4}]},{"slot":7,"name":"Big chorus","instrument":"lead","bars":4,"octave":0,"notes":[{"row":11,"step":0,"length":3},{"row":11,"step":3,"length":3},{"row":10,"step":6,"length":2},{"row":11,"step":8,"length":2},{"row":14,"step":10,"length":4},{"row":11,"step":14,"length":2},{"row":12,"step":16,"length":3},{"row":12,"step":19,"length":3},{"row":11,"step":22,"length":2},{"row":10,"step":24,"length":2},{"row":9,"step":26,"length":4},{"row":7,"step":30,"length":2},{"row":11,"step":32,"length":3},{"row":11,"step":35,"length":3},{"row":10,"step":38,"length":2},{"row":11,"step":40,"length":2},{"row":13,"step":42,"length":4},{"row":11,"step":46,"length":2},{"row":10,"step":48,"length":3},{"row":9,"step":51,"length":3},{"row":8,"step":54,"length":6},{"row":6,"step":60,"length":2},{"row":8,"step":62,"length":2}]}],"rivals":[[0,1],[2,3],[6,7]],"reserved":7,"ticked":[],"marks":[{"slot":5,"block":0,"kind":"pinned"},{"slot":4,"block":1,"kind":"kept_out"}]}