Memory map
 First    Last  Bytes  Overlay                           Priority  Function        Modes
0x2000  0x2007      8  ###.............................         0  main            (all)
0x2008  0x201f     24  ...#########....................         0  control         driving
0x2008  0x202f     40  ...################.............         0  self_test       diagnostics
0x2020  0x202f     16  ............#######.............         0  filter          driving
0x2030  0x2035      6  ...................##...........         0  checksum        diagnostics
0x2030  0x203b     12  ...................#####........         2  wheel_pulse     driving
0x2036  0x2049     20  .....................########...         1  tester_request  diagnostics
0x203c  0x204b     16  ........................######..         2  filter          driving
0x204a  0x204f      6  .............................###         1  checksum        diagnostics
Never called, so no frame: old_logger

Total: 80 bytes, from 0x2000 to 0x204f

Chain that sets the total
Padding  Bytes  Sum  Step
      0      8    8  start main
      0     40   48    -> self_test in diagnostics
      0      6   54    -> checksum
      0     20   74  interrupt tester_request priority 1 in diagnostics
      0      6   80    -> checksum

Checked: 3,364 simulated calls found every pattern intact
