Views on 2027-01-08

Harbor House 402
  Sea: 18.2% visible (182 of 1000 sight lines), no label
    hidden by Beach Mall (70.2%), Pearl Tower (12.8%)
  Fireworks: 0.0% visible (0 of 1000 sight lines), no label
    behind the wall: 100.0%

Harbor House 3101
  Sea: 92.8% visible (928 of 1000 sight lines), labeled "Sea view"
    hidden by Pearl Tower (7.2%)
  Fireworks: 100.0% visible (1000 of 1000 sight lines), labeled "Fireworks view" until 2031-01-31

Harbor House 3104
  Sea: 0.0% visible (0 of 1000 sight lines), no label
    behind the wall: 100.0%
  Fireworks: 100.0% visible (1000 of 1000 sight lines), labeled "Fireworks view" until 2031-01-31

Views that will be lost

2029-09-30
  Harbor House 3101: Sea falls from 92.8% to 52.5%, hidden by Coral Heights (40.3%)

2031-01-31
  Harbor House 3101: Fireworks falls from 100.0% to 12.5%, hidden by Falcon Gate (87.5%), and loses "Fireworks view"
  Harbor House 3104: Fireworks falls from 100.0% to 47.3%, hidden by Falcon Gate (52.7%), and loses "Fireworks view"
