# POSITION compartment position limit-in-kg
POSITION FWD F1 1500
POSITION FWD F2 1500
POSITION AFT A1 1000

# PIECE name compartment position kg
PIECE AKE1 FWD F1 1200
PIECE AKE2 FWD F2 900
PIECE PMC3 AFT A1 700
