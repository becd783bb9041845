Stale: the elements are too old for this span, so get newer ones
pass 03:00:00 to 04:00:00  G  peak 33
 gap 03:00:00 to 03:00:27  too slow
 gap 03:06:55 to 03:24:07  busy
pass 03:07:15 to 03:16:40  B  peak  9
 gap 03:11:41 to 03:16:40  busy
pass 03:11:58 to 03:23:18  A  peak 17
turn 03:00:00 to 03:06:55  G  park at   0  receive    +0 Hz  transmit    +0 Hz
turn 03:07:15 to 03:11:41  B  park at 280  receive +7059 Hz  transmit    +0 Hz
turn 03:11:58 to 03:23:18  A  park at 328  receive +8285 Hz  transmit -2779 Hz
turn 03:23:19 to 04:00:00  G  park at 450  receive    +0 Hz  transmit    +0 Hz
