# The yard of yard.script, cured with a queue. It runs on yard.events too.

interrupt wheel  urgent 4us  ordinary 20us   # an axle passes the sensor before the retarder
interrupt scale  urgent 6us                  # a car has crossed the weighing rail
interrupt clock  ordinary 10us  every 4ms
interrupt clerk  ordinary 30us               # someone in the office starts the payroll

service set_retarder  urgent    15us
service set_switch    urgent    25us
service write_log     ordinary  300us

queue log holds 2

task brake urgent on wheel priority 90 deadline 200us
  compute 60us
  call set_retarder
end

# This one no longer strays. It leaves a message, and the logger writes it when it can.
task route urgent on scale priority 80 deadline 2ms
  compute 120us
  send log
  call set_switch
end

task count_axles ordinary on wheel priority 10
  compute 50us
end

task logger ordinary on log priority 5
  call write_log
end

task payroll ordinary on clerk
  compute 5ms
  mask
  compute 40ms
  unmask
  call write_log
end
