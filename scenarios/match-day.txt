# A ban races a comment, a leader crashes, and a server subscribes and then crashes too.
section sport
section politics

server front follows sport politics
server terrace follows sport
server mobile follows politics

at 0.12s comment sport ann What a goal!
at 0.25s comment politics bob The budget doesn't add up.
at 0.43s comment sport troll The referee was bribed.

# While sport elects a new leader, only mobile can show what comes next.
at 1s crash sport.leader for 3s
at 1.12s ban troll
at 1.23s comment sport troll And so were you.
at 1.34s comment politics cleo It never does.

at 2.02s subscribe mobile sport
at 2.31s comment sport dev Two-nil.
at 2.8s crash mobile for 1s
at 3.05s comment sport ann Did mobile miss this one?

# Politics loses its majority. It holds up front, but mobile has left it by then.
at 4.22s leave mobile politics
at 5s crash politics.1 for 2s
at 5s cut politics.2 for 1.5s
at 5.43s comment sport dev Full time.
at 5.61s comment politics bob Is anyone there?
