# The prices are made up.
reserve 150 t

tank 1P  600 t holds 480 t VLSFO
tank 1S  600 t holds 250 t VLSFO
tank 2   400 t
tank Aft 250 t holds 60 t MGO

port Singapore
  sells VLSFO at 585 fee 4000 test 4 days
  sells MGO   at 760 fee 2500 test 2 days
leg 5 days burns 260 t VLSFO

port Colombo
  sells VLSFO at 540 fee 5000 test 5 days
leg 9 days burns 470 t VLSFO

port Jeddah
  sells VLSFO at 660    fee 3000 test 3 days
  sells MGO   at 905.50 fee 2000 test 2 days
leg 10 days burns 520 t VLSFO

port Algeciras
  sells VLSFO at 560 fee 3500 test 3 days
  sells MGO   at 790 fee 1500 test 2 days
leg 4 days burns 210 t VLSFO
leg 2 days burns  95 t MGO reserve 40 t  # The Channel and the North Sea

port Rotterdam
