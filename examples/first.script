interrupt wheel urgent 4us       # an axle passes a sensor
interrupt clerk ordinary 30us    # someone in the office presses a key

task brake urgent on wheel deadline 200us
  compute 75us
end

task payroll ordinary on clerk
  mask
  compute 1ms
  unmask
end
