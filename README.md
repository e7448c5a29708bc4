# sparring
A two-player sparring machine for tuning a martial arts game's moves one frame at a time.
