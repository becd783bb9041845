01:32:30 to 01:41:46  rises at 319  peak  8   +6564 Hz  park at 319  gaps: 0
03:11:58 to 03:23:18  rises at 328  peak 17   +8285 Hz  park at 328  gaps: 0
04:50:38 to 05:03:29  rises at 323  peak 75   +9777 Hz  park at 323  gaps: 1
06:29:54 to 06:40:37  rises at 307  peak 14   +8259 Hz  park at 307  gaps: 0
