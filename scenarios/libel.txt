# A libel is removed while one server is down, and a mistaken ban is lifted.
section sport

server front follows sport
server mobile follows sport

delay 10ms

at 1s comment sport bob What a goal!
at 2s comment sport bob The referee was bribed.
at 2.55s crash mobile for 2s
at 3s remove bob 2
at 3s ban ann
at 5s unban ann
at 6s comment sport ann It was offside.
