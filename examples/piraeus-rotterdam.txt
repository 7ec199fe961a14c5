# The prices are made up.
reserve 100 t

tank 1P 500 t holds 200 t VLSFO
  takes VLSFO
tank 2 400 t holds 300 t VLSFO
  takes VLSFO
  takes MGO after cleaning 3 days cost 12000
tank Diesel 200 t holds 200 t MGO
  takes MGO
tank 1S 400 t holds 400 t VLSFO
  takes VLSFO

port Piraeus
leg 5 days burns 500 t VLSFO

port Algeciras
  sells VLSFO at 560 fee 3500 test 2 days
leg 1 day burns 100 t VLSFO

port Sines
  sells MGO at 700 fee 2000 test 2 days
leg 6 days burns 600 t VLSFO
leg 2 days burns 200 t MGO reserve 0 t

port Brest
  sells MGO at 900 fee 2000 test 0 days
leg 2 days burns 200 t MGO reserve 0 t

port Rotterdam
