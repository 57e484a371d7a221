
91677816 40945 33 2 4321
