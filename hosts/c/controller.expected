One turn, with its stop at north
  06:30 peak 16, parking at  29/0
  08:04 peak 52, parking at   8/0
        gap of 57 s from 215 s after rise: the antenna has to swing around
  09:41 peak  6, parking at 348/0
  17:21 peak 17, parking at 123/0
  18:55 peak 53, parking at 177/0
  20:33 peak  4, parking at 242/0
  3648 moves in azimuth, and 3660 in elevation
A turn and a quarter
  06:30 peak 16, parking at  29/0
  08:04 peak 52, parking at 368/0
  09:41 peak  6, parking at 348/0
  17:21 peak 17, parking at 123/0
  18:55 peak 53, parking at 177/0
  20:33 peak  4, parking at 242/0
  3673 moves in azimuth, and 3660 in elevation
The same, with a least move of 2 degrees
  06:30 peak 16, parking at  29/0
  08:04 peak 52, parking at 368/0
  09:41 peak  6, parking at 348/0
  17:21 peak 17, parking at 123/0
  18:55 peak 53, parking at 177/0
  20:33 peak  4, parking at 242/0
  341 moves in azimuth, and 145 in elevation
One turn, and it can flip
  06:30 peak 16, parking at  29/0
  08:04 peak 52, parking at 188/180
  09:41 peak  6, parking at 348/0
  17:21 peak 17, parking at 123/0
  18:55 peak 53, parking at 177/0
  20:33 peak  4, parking at 242/0
  3673 moves in azimuth, and 3660 in elevation
A slow one on a balcony that faces south
  06:30 peak 16, parking at  90/0
        gap of 307 s from 0 s after rise: the satellite is beyond a stop
  08:04 peak 52, parking at 270/0
        gap of 379 s from 0 s after rise: the satellite is beyond a stop
  09:41 peak  6, parking at 270/0
        gap of 415 s from 0 s after rise: the satellite is beyond a stop
  17:21 peak 17, parking at 123/0
        gap of 401 s from 243 s after rise: the satellite is beyond a stop
  18:55 peak 53, parking at 177/0
        gap of 353 s from 384 s after rise: the satellite is beyond a stop
  20:33 peak  4, parking at 242/0
        gap of 230 s from 195 s after rise: the satellite is beyond a stop
  1477 moves in azimuth, and 3660 in elevation
