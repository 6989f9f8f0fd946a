id,kind,unit,min,max,accuracy,due,interval_days,back,labs
MIC-1,micrometer,mm,0,25,0.002,2027-02-01,,,Midland
MIC-2,micrometer,mm,0,50,0.002,2027-02-05,,,Midland
MIC-3,micrometer,mm,0,25,0.01,2027-09-30,,,Midland
BORE-1,bore gauge,mm,18,35,0.003,2027-02-19,,,Midland
TQ-1,torque wrench,Nm,10,100,2,2027-01-06,180,,TorqueCal;TorqueCal rush
TQ-2,torque wrench,Nm,5,50,1,2027-07-05,180,2027-01-13,TorqueCal;TorqueCal rush
