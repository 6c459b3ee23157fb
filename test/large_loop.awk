# Prints a listing of 20,000 processes, nearly all in one loop, of which 1,000 are confidential.
# Each emits 1 kg of every substance and uses 0.5 kg of other products, so each total is 2 kg.
# Give the number of substances with -v substances=N.
function id(i) { return (i % 20 == 7 ? "secret-" : "public-") i }

BEGIN {
  srand(1)
  count = 20000
  print "unit kg mass 1\nunit g mass 0.001"
  for (s = 0; s < substances; s++) print "substance gas" s " kg"
  for (i = 0; i < count; i++) {
    if (id(i) ~ /secret/) print "confidential process " id(i) " kg \"Hidden works " i "\""
    else print "process " id(i) " kg \"Product " i "\""
    for (n = 0; n < 8; n++) print "uses 62.5 g " id(int(rand() * count) % count)
    for (s = 0; s < substances; s++) print "emits 1 kg gas" s
  }
}
