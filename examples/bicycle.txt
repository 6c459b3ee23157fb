# A bicycle maker buys frames and tires from suppliers whose recipes are confidential.
# Power is needed to make fuel, and fuel to make power.
unit kg mass 1
unit g mass 0.001
unit MJ energy 1
unit kWh energy 3.6
unit item count 1

substance CO2 kg
substance SF6 g

process bicycle item "City bicycle"
  uses 1 item sup-101
  uses 2 item sup-102
  uses 5 kWh power
  emits 1.5 kg CO2

process power kWh "Grid power"
  uses 200 g fuel
  emits 600 g CO2

process fuel kg "Fuel oil"
  uses 1.8 MJ power
  emits 0.3 kg CO2

confidential process sup-101 item "Halvorsen frames"
  uses 2.5 kg sup-103
  uses 4 kWh power
  emits 2 kg CO2

confidential process sup-102 item "Okafor tires"
  uses 0.5 kg fuel
  uses 1 kWh power
  emits 1.25 kg CO2

confidential process sup-103 kg "Brightwater smelter"
  uses 14 kWh power
  emits 1.6 kg CO2
  emits 0.02 g SF6
