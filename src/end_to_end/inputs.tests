// Tasks and traces that the tests of several subjects share.

pub const fuel_and_pedal = """
  teeth 60
  limit 1000rpm/s
  task fuel every 360deg within 90deg
    version full 12ms
    version cheap 2ms from 1500rpm
  task pedal every 40ms at 1ms within 5ms
    version only 3ms
  """

pub const slow = "ms,rpm\n0,1000\n65,1000\n"

// There are 15,000 us of work before fuel's deadline, which is at 14,867 us.
pub const slow_report = """
  task   version  released  met  missed  overtaken  unfinished
  fuel   full            2    0       1          0           1
  fuel   cheap           0    0       0          0           0
  pedal  only            2    2       0          0           0

  The trace stays within the limit of 1000 rpm/s.

  1 deadline was missed:
           rpm    rpm/s  task  version  misses  first at ms  most work left
  1000 to 1099  0 to 99  fuel  full          1       14.867          133 us

  """

pub const steady = "ms,rpm\n0,1000\n100,1000\n"

pub const pedal = """
  teeth 60
  limit 1500rpm/s
  task pedal every 10000us at 0us within 10000us
    version slow 900us from 0rpm
    version fast 300us from 1500rpm

  """

pub const triple = "task injection every 120deg at 30deg within 45deg\n  version triple 4.4ms\n"

pub const hurried_injection = """
  task injection every 120deg at 30deg within 60deg hurry
    version triple 4.4ms
    version double 2.9ms from 1600rpm
    version single 1.5ms from 2100rpm
  """

pub const degree_sign: [u8] = [0xb0]  // This is Latin-1.
