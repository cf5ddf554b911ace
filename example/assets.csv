asset,in_service,cost,final_value,life_months,method,rate
oven,2022-03-14,10000.00,0.00,84,equal,
van,2023-07-01,28500.00,3000.00,60,declining,30%
laptops,2024-01-20,5000.00,300.00,36,equal,
till,2021-05-03,1000.00,0.00,36,equal,
