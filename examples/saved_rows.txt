The result reports 3
A tree of its rows reports 0
Its rows add up to 3
