// Predicts a satellite's passes, and plans the antenna movement and tuning that follow them.
