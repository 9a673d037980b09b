aim at the sill
aim noon at the pump
aim afternoon at the pump
go to the sill
talk to berta
go to the bench
wait for sun
wait
go to the steps
set pan south
go to the pump
wait until 11:25
talk to jorun
go to the bench
wait
ask berta to hold the afternoon mirror on the bench
go to the churchyard
wait for sun
wait 15
talk to orm
go to the steps
take the pan
go to the bench
wait
wait
wait
wait
wait
ask aksel to hold the noon mirror on the wall
ask hedda to hold the morning mirror on the wall
go to the pump
set mirror south
go to the yard
set mirror east
go to the court
set pan south
south
set pan east
east
talk to signe
sleep
go to the wall
wait until 12
talk to pim
go to the bench
wait for sun
wait
ask orm to hold the afternoon mirror on the pump
go to the pump
wait until 13:40
follow
follow
follow
follow
follow
follow
wait
wait
