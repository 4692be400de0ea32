# A six-cylinder diesel in a livestock truck.
teeth 60
limit 1500rpm/s

task injection every 120deg at 30deg within 60deg
  version triple 4.4ms
  version double 2.9ms from 1800rpm  # This is too late. Try 1600rpm.
  version single 1.5ms from 2100rpm

task rail every 240deg at 36deg within 48deg
  version model 1.4ms
  version table 0.6ms from 1900rpm

task misfire every 720deg
  version spectrum 9ms
  version threshold 3ms from 1400rpm

task pedal every 10ms
  version only 700us

task turbo every 20ms at 2ms
  version predictive 2.5ms
  version simple 1ms from 1500rpm

task trailer_fans every 100ms at 5ms
  version only 6ms
