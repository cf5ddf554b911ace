asset,date,event,amount,life_months,share
oven,2025-09-10,improvement,2400.00,,
oven,2025-09-10,revised_life,,108,
laptops,2026-04-02,disposal,,,1 of 4
