{"currency":"usd","target_cut":40.0,"office":{"uses":[{"id":1,"name":"Heating","fuel":"natural_gas","amount":9000},{"id":2,"name":"Hot water","fuel":"natural_gas","amount":1200},{"id":3,"name":"Pool cars","fuel":"gasoline","amount":1500},{"id":4,"name":"Lighting","fuel":"electricity","amount":48000},{"id":5,"name":"Cooling and computers","fuel":"electricity","amount":92000}],"rates":[["electricity",{"unit":"kwh","factor":0.35000,"tariff":0.16000}]]},"plan":{"budget":120000.00,"measures":[{"id":6,"quote":{"name":"Insulation","price":7000.00,"max_units":4,"upkeep":0.00,"effect":{"stage":"use_less","use_id":1,"percent":30.0}},"money":28000.00},{"id":7,"quote":{"name":"Smart controls","price":450.00,"max_units":10,"upkeep":0.00,"effect":{"stage":"use_less","use_id":1,"percent":12.0}},"money":2250.00},{"id":8,"quote":{"name":"LED lighting","price":2400.00,"max_units":6,"upkeep":0.00,"effect":{"stage":"use_less","use_id":4,"percent":55.0}},"money":7200.00},{"id":15,"quote":{"name":"Ground source","price":30000.00,"max_units":2,"upkeep":200.00,"effect":{"stage":"switch_fuel","use_id":1,"replaces":4500,"draws":27000}},"money":60000.00,"job_id":9},{"id":10,"quote":{"name":"Electric water heater","price":6500.00,"max_units":1,"upkeep":0.00,"effect":{"stage":"switch_fuel","use_id":2,"replaces":1200,"draws":8000}},"money":0.00},{"id":11,"quote":{"name":"Electric cars","price":21000.00,"max_units":3,"upkeep":0.00,"effect":{"stage":"switch_fuel","use_id":3,"replaces":500,"draws":4200}},"money":0.00},{"id":12,"quote":{"name":"Solar panels","price":850.00,"max_units":120,"upkeep":6.00,"effect":{"stage":"clean_supply","supplies":560,"tariff":0.00000}},"money":0.00}],"rivals":[{"id":9,"job":9,"quote":{"name":"Heat pumps","price":16000.00,"max_units":4,"upkeep":150.00,"effect":{"stage":"switch_fuel","use_id":1,"replaces":2250,"draws":18000}}}]},"saved_plans":[{"id":13,"name":"Solar first","orders":[{"measure_id":8,"units":6},{"measure_id":12,"units":120}]},{"id":14,"name":"All electric","orders":[{"measure_id":9,"units":4},{"measure_id":10,"units":1},{"measure_id":11,"units":2}]}],"next_id":16}