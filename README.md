# satpass

Predicts a satellite's passes, and plans the antenna movement and tuning that follow them. It's a
library for a rotator controller that's written in C.
