id,date,last_date,kind,unit,min,max,accuracy,gauge
Hinge pins,2027-01-11,2027-02-26,micrometer,mm,6,20,0.004,MIC-1
Clamp bolts,2027-01-14,,torque wrench,Nm,20,40,2,TQ-1
Mount bolts,2027-01-14,2027-01-15,torque wrench,Nm,60,90,3,TQ-1
Bushings,2027-02-03,2027-02-09,bore gauge,mm,20,22,0.005,BORE-1
