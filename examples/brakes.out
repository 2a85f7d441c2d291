Memory map
 First    Last  Bytes  Overlay                           Priority  Function        Modes
0x0000  0x0007      8  ###.............................         0  main            (all)
0x0008  0x001f     24  ...#########....................         0  control         driving
0x0008  0x002f     40  ...################.............         0  self_test       diagnostics
0x0020  0x002f     16  ............#######.............         0  filter          driving
0x0030  0x0035      6  ...................##...........         0  checksum        diagnostics
0x0030  0x003b     12  ...................#####........         2  wheel_pulse     driving
0x0036  0x0049     20  .....................########...         1  tester_request  diagnostics
0x003c  0x004b     16  ........................######..         2  filter          driving
0x004a  0x004f      6  .............................###         1  checksum        diagnostics
Never called, so no frame: old_logger

Total: 80 bytes, from 0x0000 to 0x004f
