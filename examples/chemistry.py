"""How long a battery lasts, by its chemistry."""
DOD = {"lfp": 0.9, "lead": 0.5}
MAX_HOURS = {"lfp": 72, "lead": 24}


def hours(wh, chem="lfp", load=400):
    return min(max(wh, 0) * DOD[chem] / load, MAX_HOURS[chem])
