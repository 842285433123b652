slot 50ms
budget 100
baud 115200

device strain address=1 period=50ms  reply=12 deadline=100ms
device flow   address=2 period=100ms reply=30 deadline=250ms
device oven   address=3 period=200ms reply=4  deadline=500ms
device camera address=4 period=200ms reply=64 deadline=1s
