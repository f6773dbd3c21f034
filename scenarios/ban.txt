section sport
section politics
server front follows sport politics
server terrace follows sport
delay 10ms

at 1s comment sport troll The referee was bribed.
at 2s crash politics for 1s
at 2.2s ban troll
at 2.4s comment sport troll And so were you.
