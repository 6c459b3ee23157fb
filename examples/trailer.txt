# Meridian runs two of the bicycle's suppliers, so they can't hide each other.
unit kg mass 1
unit kWh energy 3.6
unit item count 1

substance CO2 kg

process bicycle item "City bicycle"
  company "Town Cycles"
  uses 1 item s1
  uses 2 item s2
  uses 1 item s3
  uses 1 kg fuel
  emits 1 kg CO2

process trailer item "Cargo trailer"
  uses 1 item s3
  uses 1 item s5

process power kWh "Grid power"
  emits 0.5 kg CO2

process fuel kg "Fuel oil"
  uses 1 kWh power
  emits 2 kg CO2

confidential process s1 item "North frames"
  company Meridian
  uses 1 kg fuel
  uses 2 kWh power
  emits 2 kg CO2

confidential process s2 item "South wheels"
  uses 0.5 kg fuel
  emits 0.5 kg CO2
  company Meridian

confidential process s3 item "Okafor tires"
  uses 1 kg s4
  uses 4 kWh power
  emits 1 kg CO2

confidential process s4 kg "Lakeside rubber"
  uses 4 kWh power

confidential process s5 item "Brightwater boxes"
  uses 8 kWh power
  emits 1 kg CO2
