# A brake controller, which is either driving or being diagnosed in a workshop.
memory 0x2000 0x207f
modes driving diagnostics

function main 8
function control 24 align 4
function filter 16 align 4
function self_test 40
function checksum 6
function wheel_pulse 12 align 2
function tester_request 20
function old_logger 32

start main
call main -> control in driving
call main -> self_test in diagnostics
call control -> filter
call self_test -> checksum

# Only main is in progress at these switches, so control and self_test can still share bytes.
switch main to diagnostics in driving
switch main to driving

interrupt tester_request priority 1 in diagnostics
call tester_request -> checksum

interrupt wheel_pulse priority 2 in driving
call wheel_pulse -> filter
