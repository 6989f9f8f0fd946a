id,turnaround,shipment_charge,gauge_charge
TorqueCal,14,45,12
TorqueCal rush,2,110,20
Midland,7,40,5
