# Farms on Neither List
Estimates how many farms are missing from both a land register and a subsidy register.
