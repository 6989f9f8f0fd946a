"""Runs the built program, $PROGRAM, on a made-up shop."""
import os
import subprocess

from .shops import START, iso


def run(shop, time_limit=None, stderr=None):
    with open("gauges.csv", "w") as file:
        print("id,unit,kind,min,max,accuracy,due,interval_days,back,labs,ship_on", file=file)
        for name, (capability, due, interval, back, labs, ship_on) in shop.gauges.items():
            print(name, *capability, iso(due), interval, iso(back), ";".join(labs), iso(ship_on),
                  sep=",", file=file)
    with open("inspections.csv", "w") as file:
        print("id,unit,kind,min,max,accuracy,date,last_date,gauge", file=file)
        for name, need, first, last, usual in shop.inspections:
            print(name, *need, iso(first), iso(last), usual, sep=",", file=file)

    options = f"--from {iso(START)} --until {iso(shop.last)} --max-early {shop.max_early} --status"
    if "" in shop.labs:
        options += " --turnaround {} --shipment-charge {} --gauge-charge {}".format(*shop.labs[""])
    else:
        options += " --labs labs.csv"
        with open("labs.csv", "w") as file:
            print("id,turnaround,shipment_charge,gauge_charge", file=file)
            for name, lab in shop.labs.items():
                print(name, *lab, sep=",", file=file)
    options += "".join(f" --closed {iso(day)}" for day in shop.closed)
    if shop.rental_charge:
        options += f" --rental-charge {shop.rental_charge}"
    command = [os.environ["PROGRAM"], "gauges.csv", "inspections.csv", *options.split()]
    return subprocess.check_output(command, encoding="utf-8", timeout=time_limit, stderr=stderr)
