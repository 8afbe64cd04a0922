{"products":[
{"id":1,"emoji":"☕","name":"House blend","category":"Drinks","price":14.00,"cost":6.50},
{"id":2,"emoji":"🌋","name":"Kona roast","category":"Drinks","price":18.00,"cost":10.50},
{"id":3,"emoji":"🍵","name":"Green tea","category":"Drinks","price":9.00,"cost":3.50},
{"id":4,"emoji":"🥐","name":"Croissant","category":"Bakery","price":3.50,"cost":1.10},
{"id":5,"emoji":"🍞","name":"Sourdough","category":"Bakery","price":7.00,"cost":2.60},
{"id":6,"emoji":"🍪","name":"Cookie","category":"Bakery","price":2.75,"cost":0.80},
{"id":7,"emoji":"🍯","name":"Honey","category":"Pantry","price":11.00,"cost":6.00},
{"id":8,"emoji":"🍓","name":"Jam","category":"Pantry","price":6.50,"cost":2.90},
{"id":9,"emoji":"🍫","name":"Chocolate","category":"Pantry","price":5.25,"cost":2.40},
{"id":10,"emoji":"🍳","name":"Skillet","category":"Kitchen","price":32.00,"cost":21.00},
{"id":11,"emoji":"🥣","name":"Bowl","category":"Kitchen","price":12.00,"cost":5.50},
{"id":12,"emoji":"🥄","name":"Scoop","category":"Kitchen","price":6.00,"cost":2.00}],
"offers":[
{"id":21,"name":"Three for two","reward":{"multibuy":[2,1]},"targets":[{"category":"Drinks"}],"exceptions":[],"conditions":[],"color":"teal","is_on":true},
{"id":22,"name":"Half-price treat","reward":{"add_on":[1,[{"category":"Bakery"}],50]},"targets":[{"category":"Drinks"}],"exceptions":[],"conditions":[],"color":"amber","is_on":true},
{"id":23,"name":"Welcome coupon","reward":{"percent_off":15},"targets":["everything"],"exceptions":[],"conditions":[{"coupon":"WELCOME15"}],"color":"violet","is_on":true},
{"id":24,"name":"Big basket","reward":{"amount_off":10.00},"targets":["everything"],"exceptions":[],"conditions":[{"spend":[50.00,"after_earlier_offers"]}],"color":"blue","is_on":true},
{"id":25,"name":"Kitchen club","reward":{"percent_off":25},"targets":[{"category":"Kitchen"}],"exceptions":[],"conditions":["member"],"color":"pink","is_on":true}],
"pairings":{"allowed":[[[21,23],"stack"],[[21,24],"stack"],[[22,24],"stack"],[[23,24],"stack"],[[24,25],"stack"],[[21,22],"separate"],[[21,25],"separate"],[[22,23],"separate"],[[22,25],"separate"]]},
"carts":[
{"id":31,"name":"Coupon stacker","quantities":[[1,2],[2,1],[3,1],[4,1],[7,1],[11,1]],"coupons":["WELCOME15"],"is_member":false},
{"id":32,"name":"Just over $50","quantities":[[1,3],[4,1],[8,1]],"coupons":[],"is_member":false},
{"id":33,"name":"Club member","quantities":[[3,1],[10,1],[11,2]],"coupons":["WELCOME15"],"is_member":true}],
"next_id":100,"past_orders":{"names":[],"all":[]}}
