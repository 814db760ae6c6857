Views on 2027-01-08

Harbor House 402
  Sea: 33.0% visible (317 of 960 sight lines), labeled "Partial sea view"
    behind the wall: 29.0%
    hidden by Beach Mall (33.5%), Pearl Tower (4.7%)

Harbor House 3101
  Sea: 97.2% visible (934 of 960 sight lines), labeled "Full sea view" until 2031-01-31, then "Sea view"
    hidden by Pearl Tower (2.7%)

Harbor House 3104
  Sea: 28.6% visible (275 of 960 sight lines), labeled "Partial sea view"
    behind the wall: 71.3%

Views that will be lost

2029-09-30
  Harbor House 3101: Sea falls from 97.2% to 81.0%, hidden by Coral Heights (16.2%)

2031-01-31
  Harbor House 3101: Sea falls from 81.0% to 77.5%, hidden by Falcon Gate (3.5%), and drops from "Full sea view" to "Sea view"
  Harbor House 3104: Sea falls from 28.6% to 25.0%, hidden by Falcon Gate (3.6%)
