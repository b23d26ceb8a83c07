{"cards":[{"id":1,"root":{"id":0,"name":"Kettlebell Ladders","kind":"circuit","children":[{"id":1,"name":"Warm-up","kind":"circuit","children":[{"id":2,"name":"Jumping jacks","kind":{"exercise":{"amount":{"seconds":40},"muscles":["calves","shoulders"],"equipment":"bodyweight","follows_ladders":true}},"children":[],"rounds":1,"ladder":{"reps":0,"seconds":0,"is_pyramid":false},"is_paired":false,"round_rest":0,"fewest_rounds":1},{"id":3,"name":"Hip opener","kind":{"exercise":{"amount":{"seconds":30},"muscles":[],"equipment":"bodyweight","follows_ladders":true}},"children":[],"rounds":1,"ladder":{"reps":0,"seconds":0,"is_pyramid":false},"is_paired":true,"round_rest":0,"fewest_rounds":1},{"id":4,"name":"Air squat","kind":{"exercise":{"amount":{"reps":10},"muscles":["quads","glutes"],"equipment":"bodyweight","follows_ladders":true}},"children":[],"rounds":1,"ladder":{"reps":0,"seconds":0,"is_pyramid":false},"is_paired":false,"round_rest":0,"fewest_rounds":1}],"rounds":2,"ladder":{"reps":0,"seconds":0,"is_pyramid":false},"is_paired":false,"rest":5,"round_rest":20,"priority":"protected","fewest_rounds":1},{"id":5,"name":"The climb","kind":"circuit","children":[{"id":6,"name":"Goblet squat","kind":{"exercise":{"amount":{"reps":6},"muscles":["quads","glutes"],"equipment":"kettlebell","follows_ladders":true}},"children":[],"rounds":1,"ladder":{"reps":0,"seconds":0,"is_pyramid":false},"is_paired":false,"round_rest":0,"fewest_rounds":1},{"id":7,"name":"One arm","kind":"circuit","children":[{"id":8,"name":"Clean and press","kind":{"exercise":{"amount":{"reps":3},"muscles":["shoulders","arms","glutes"],"equipment":"kettlebell","follows_ladders":true}},"children":[],"rounds":1,"ladder":{"reps":0,"seconds":0,"is_pyramid":false},"is_paired":true,"round_rest":0,"fewest_rounds":1},{"id":9,"name":"Single-arm row","kind":{"exercise":{"amount":{"reps":4},"muscles":["back","arms"],"equipment":"kettlebell","follows_ladders":true}},"children":[],"rounds":1,"ladder":{"reps":0,"seconds":0,"is_pyramid":false},"is_paired":true,"round_rest":0,"fewest_rounds":1}],"rounds":1,"ladder":{"reps":0,"seconds":0,"is_pyramid":false},"is_paired":true,"rest":10,"round_rest":30,"fewest_rounds":1},{"id":10,"name":"Push or pull","kind":"rotation","children":[{"id":11,"name":"Push-up","kind":{"exercise":{"amount":{"reps":6},"muscles":["chest","arms"],"equipment":"bodyweight","follows_ladders":true}},"children":[],"rounds":1,"ladder":{"reps":0,"seconds":0,"is_pyramid":false},"is_paired":false,"round_rest":0,"fewest_rounds":1},{"id":12,"name":"Pull-up","kind":{"exercise":{"amount":{"reps":2},"muscles":["back","arms"],"equipment":"bar","follows_ladders":true}},"children":[],"rounds":1,"ladder":{"reps":0,"seconds":0,"is_pyramid":false},"is_paired":false,"round_rest":0,"fewest_rounds":1}],"rounds":1,"ladder":{"reps":0,"seconds":0,"is_pyramid":false},"is_paired":false,"round_rest":0,"fewest_rounds":1},{"id":13,"name":"Kettlebell swing","kind":{"exercise":{"amount":{"reps":10},"muscles":["glutes","hamstrings","back"],"equipment":"kettlebell","follows_ladders":true}},"children":[],"rounds":1,"ladder":{"reps":0,"seconds":0,"is_pyramid":false},"is_paired":false,"pace":15,"round_rest":0,"fewest_rounds":1}],"rounds":4,"ladder":{"reps":2,"seconds":0,"is_pyramid":false},"is_paired":false,"round_rest":75,"priority":"high","fewest_rounds":2},{"id":14,"name":"Finisher","kind":"circuit","children":[{"id":15,"name":"Jump rope","kind":{"exercise":{"amount":{"seconds":30},"muscles":["calves"],"equipment":"rope","follows_ladders":true}},"children":[],"rounds":1,"ladder":{"reps":0,"seconds":0,"is_pyramid":false},"is_paired":false,"round_rest":0,"fewest_rounds":1},{"id":16,"name":"Plank","kind":{"exercise":{"amount":{"seconds":20},"muscles":["core"],"equipment":"bodyweight","follows_ladders":true}},"children":[],"rounds":1,"ladder":{"reps":0,"seconds":0,"is_pyramid":false},"is_paired":false,"round_rest":0,"fewest_rounds":1}],"rounds":4,"ladder":{"reps":0,"seconds":0,"is_pyramid":false},"is_paired":false,"rest":10,"round_rest":20,"priority":"low","fewest_rounds":0}],"rounds":1,"ladder":{"reps":0,"seconds":0,"is_pyramid":false},"is_paired":false,"pace":30,"rest":20,"round_rest":0,"fewest_rounds":1}},{"id":2,"root":{"id":0,"name":"Hotel Room Pyramid","kind":"circuit","children":[{"id":1,"name":"Warm-up","kind":"circuit","children":[{"id":2,"name":"High knees","kind":{"exercise":{"amount":{"seconds":30},"muscles":["quads","calves"],"equipment":"bodyweight","follows_ladders":true}},"children":[],"rounds":1,"ladder":{"reps":0,"seconds":0,"is_pyramid":false},"is_paired":false,"round_rest":0,"fewest_rounds":1},{"id":3,"name":"Arm circles","kind":{"exercise":{"amount":{"seconds":30},"muscles":["shoulders"],"equipment":"bodyweight","follows_ladders":true}},"children":[],"rounds":1,"ladder":{"reps":0,"seconds":0,"is_pyramid":false},"is_paired":false,"round_rest":0,"fewest_rounds":1},{"id":4,"name":"Inchworm","kind":{"exercise":{"amount":{"reps":5},"muscles":["core","shoulders","hamstrings"],"equipment":"bodyweight","follows_ladders":true}},"children":[],"rounds":1,"ladder":{"reps":0,"seconds":0,"is_pyramid":false},"is_paired":false,"round_rest":0,"fewest_rounds":1},{"id":5,"name":"Hip opener","kind":{"exercise":{"amount":{"seconds":30},"muscles":[],"equipment":"bodyweight","follows_ladders":true}},"children":[],"rounds":1,"ladder":{"reps":0,"seconds":0,"is_pyramid":false},"is_paired":true,"round_rest":0,"fewest_rounds":1}],"rounds":1,"ladder":{"reps":0,"seconds":0,"is_pyramid":false},"is_paired":false,"rest":5,"round_rest":20,"priority":"protected","fewest_rounds":1},{"id":6,"name":"Pyramid","kind":"circuit","children":[{"id":7,"name":"Push-up","kind":{"exercise":{"amount":{"reps":4},"muscles":["chest","arms"],"equipment":"bodyweight","follows_ladders":true}},"children":[],"rounds":1,"ladder":{"reps":0,"seconds":0,"is_pyramid":false},"is_paired":false,"round_rest":0,"fewest_rounds":1},{"id":8,"name":"Air squat","kind":{"exercise":{"amount":{"reps":8},"muscles":["quads","glutes"],"equipment":"bodyweight","follows_ladders":true}},"children":[],"rounds":1,"ladder":{"reps":0,"seconds":0,"is_pyramid":false},"is_paired":false,"round_rest":0,"fewest_rounds":1},{"id":9,"name":"Reverse lunge","kind":{"exercise":{"amount":{"reps":3},"muscles":["quads","glutes"],"equipment":"bodyweight","follows_ladders":true}},"children":[],"rounds":1,"ladder":{"reps":0,"seconds":0,"is_pyramid":false},"is_paired":true,"round_rest":0,"fewest_rounds":1}],"rounds":7,"ladder":{"reps":2,"seconds":0,"is_pyramid":true},"is_paired":false,"round_rest":40,"fewest_rounds":3},{"id":10,"name":"Core","kind":"rotation","children":[{"id":11,"name":"Hollow hold","kind":{"exercise":{"amount":{"seconds":30},"muscles":["core"],"equipment":"bodyweight","follows_ladders":true}},"children":[],"rounds":1,"ladder":{"reps":0,"seconds":0,"is_pyramid":false},"is_paired":false,"round_rest":0,"fewest_rounds":1},{"id":12,"name":"Side plank","kind":{"exercise":{"amount":{"seconds":25},"muscles":["core"],"equipment":"bodyweight","follows_ladders":true}},"children":[],"rounds":1,"ladder":{"reps":0,"seconds":0,"is_pyramid":false},"is_paired":true,"round_rest":0,"fewest_rounds":1},{"id":13,"name":"Dead bug","kind":{"exercise":{"amount":{"reps":10},"muscles":["core"],"equipment":"bodyweight","follows_ladders":true}},"children":[],"rounds":1,"ladder":{"reps":0,"seconds":0,"is_pyramid":false},"is_paired":false,"round_rest":0,"fewest_rounds":1}],"rounds":6,"ladder":{"reps":0,"seconds":0,"is_pyramid":false},"is_paired":false,"round_rest":20,"priority":"low","fewest_rounds":0},{"id":14,"name":"Cool-down","kind":"circuit","children":[{"id":15,"name":"Hamstring stretch","kind":{"exercise":{"amount":{"seconds":30},"muscles":[],"equipment":"bodyweight","follows_ladders":true}},"children":[],"rounds":1,"ladder":{"reps":0,"seconds":0,"is_pyramid":false},"is_paired":true,"round_rest":0,"fewest_rounds":1},{"id":16,"name":"Child's pose","kind":{"exercise":{"amount":{"seconds":60},"muscles":[],"equipment":"bodyweight","follows_ladders":true}},"children":[],"rounds":1,"ladder":{"reps":0,"seconds":0,"is_pyramid":false},"is_paired":false,"round_rest":0,"fewest_rounds":1}],"rounds":1,"ladder":{"reps":0,"seconds":0,"is_pyramid":false},"is_paired":false,"rest":5,"round_rest":0,"priority":"high","fewest_rounds":0}],"rounds":1,"ladder":{"reps":0,"seconds":0,"is_pyramid":false},"is_paired":false,"pace":25,"rest":10,"round_rest":0,"fewest_rounds":1}},{"id":3,"root":{"id":0,"name":"Heavy Supersets","kind":"circuit","children":[{"id":1,"name":"Warm-up","kind":"circuit","children":[{"id":2,"name":"Rowing","kind":{"exercise":{"amount":{"seconds":120},"muscles":["back","quads"],"equipment":"rower","follows_ladders":true}},"children":[],"rounds":1,"ladder":{"reps":0,"seconds":0,"is_pyramid":false},"is_paired":false,"round_rest":0,"fewest_rounds":1},{"id":3,"name":"Band pull-apart","kind":{"exercise":{"amount":{"reps":12},"muscles":["back","shoulders"],"equipment":"band","follows_ladders":true}},"children":[],"rounds":1,"ladder":{"reps":0,"seconds":0,"is_pyramid":false},"is_paired":false,"round_rest":0,"fewest_rounds":1},{"id":4,"name":"Glute bridge","kind":{"exercise":{"amount":{"reps":12},"muscles":["glutes","hamstrings"],"equipment":"bodyweight","follows_ladders":true}},"children":[],"rounds":1,"ladder":{"reps":0,"seconds":0,"is_pyramid":false},"is_paired":false,"round_rest":0,"fewest_rounds":1}],"rounds":2,"ladder":{"reps":0,"seconds":0,"is_pyramid":false},"is_paired":false,"rest":5,"round_rest":20,"priority":"protected","fewest_rounds":1},{"id":5,"name":"Squat and pull","kind":"circuit","children":[{"id":6,"name":"Back squat","kind":{"exercise":{"amount":{"reps":7},"muscles":["quads","glutes","core"],"equipment":"barbell","follows_ladders":true}},"children":[],"rounds":1,"ladder":{"reps":0,"seconds":0,"is_pyramid":false},"is_paired":false,"round_rest":0,"fewest_rounds":1},{"id":7,"name":"Pull-up","kind":{"exercise":{"amount":{"reps":8},"muscles":["back","arms"],"equipment":"bar","follows_ladders":true}},"children":[],"rounds":1,"ladder":{"reps":0,"seconds":0,"is_pyramid":false},"is_paired":false,"round_rest":0,"fewest_rounds":1}],"rounds":5,"ladder":{"reps":-1,"seconds":0,"is_pyramid":false},"is_paired":false,"round_rest":120,"priority":"high","fewest_rounds":3},{"id":8,"name":"Press and hinge","kind":"circuit","children":[{"id":9,"name":"Bench press","kind":{"exercise":{"amount":{"reps":6},"muscles":["chest","arms","shoulders"],"equipment":"barbell","follows_ladders":true}},"children":[],"rounds":1,"ladder":{"reps":0,"seconds":0,"is_pyramid":false},"is_paired":false,"round_rest":0,"fewest_rounds":1},{"id":10,"name":"Romanian deadlift","kind":{"exercise":{"amount":{"reps":10},"muscles":["hamstrings","glutes"],"equipment":"dumbbells","follows_ladders":true}},"children":[],"rounds":1,"ladder":{"reps":0,"seconds":0,"is_pyramid":false},"is_paired":false,"round_rest":0,"fewest_rounds":1}],"rounds":4,"ladder":{"reps":0,"seconds":0,"is_pyramid":false},"is_paired":false,"round_rest":90,"fewest_rounds":2},{"id":11,"name":"Extras","kind":"circuit","children":[{"id":12,"name":"Split squat","kind":{"exercise":{"amount":{"reps":8},"muscles":["quads","glutes"],"equipment":"dumbbells","follows_ladders":true}},"children":[],"rounds":1,"ladder":{"reps":0,"seconds":0,"is_pyramid":false},"is_paired":true,"round_rest":0,"fewest_rounds":1},{"id":13,"name":"Farmer's carry","kind":{"exercise":{"amount":{"seconds":40},"muscles":["arms","core","back"],"equipment":"dumbbells","follows_ladders":true}},"children":[],"rounds":1,"ladder":{"reps":0,"seconds":0,"is_pyramid":false},"is_paired":false,"round_rest":0,"fewest_rounds":1}],"rounds":3,"ladder":{"reps":0,"seconds":0,"is_pyramid":false},"is_paired":false,"pace":30,"rest":20,"round_rest":60,"priority":"low","fewest_rounds":0}],"rounds":1,"ladder":{"reps":0,"seconds":0,"is_pyramid":false},"is_paired":false,"pace":40,"rest":45,"round_rest":0,"fewest_rounds":1}},{"id":4,"root":{"id":0,"name":"Twenty On, Ten Off","kind":"circuit","children":[{"id":1,"name":"Warm-up","kind":"circuit","children":[{"id":2,"name":"Jumping jacks","kind":{"exercise":{"amount":{"seconds":40},"muscles":["calves","shoulders"],"equipment":"bodyweight","follows_ladders":true}},"children":[],"rounds":1,"ladder":{"reps":0,"seconds":0,"is_pyramid":false},"is_paired":false,"round_rest":0,"fewest_rounds":1},{"id":3,"name":"Inchworm","kind":{"exercise":{"amount":{"reps":5},"muscles":["core","shoulders","hamstrings"],"equipment":"bodyweight","follows_ladders":true}},"children":[],"rounds":1,"ladder":{"reps":0,"seconds":0,"is_pyramid":false},"is_paired":false,"round_rest":0,"fewest_rounds":1}],"rounds":2,"ladder":{"reps":0,"seconds":0,"is_pyramid":false},"is_paired":false,"rest":5,"round_rest":20,"priority":"protected","fewest_rounds":1},{"id":4,"name":"Waves","kind":"rotation","children":[{"id":5,"name":"Legs","kind":"rotation","children":[{"id":6,"name":"High knees","kind":{"exercise":{"amount":{"seconds":20},"muscles":["quads","calves"],"equipment":"bodyweight","follows_ladders":true}},"children":[],"rounds":1,"ladder":{"reps":0,"seconds":0,"is_pyramid":false},"is_paired":false,"round_rest":0,"fewest_rounds":1},{"id":7,"name":"Air squat","kind":{"exercise":{"amount":{"seconds":20},"muscles":["quads","glutes"],"equipment":"bodyweight","follows_ladders":true}},"children":[],"rounds":1,"ladder":{"reps":0,"seconds":0,"is_pyramid":false},"is_paired":false,"round_rest":0,"fewest_rounds":1}],"rounds":4,"ladder":{"reps":0,"seconds":0,"is_pyramid":false},"is_paired":false,"round_rest":0,"fewest_rounds":4},{"id":8,"name":"Floor","kind":"rotation","children":[{"id":9,"name":"Burpee","kind":{"exercise":{"amount":{"seconds":20},"muscles":["chest","quads","core"],"equipment":"bodyweight","follows_ladders":true}},"children":[],"rounds":1,"ladder":{"reps":0,"seconds":0,"is_pyramid":false},"is_paired":false,"round_rest":0,"fewest_rounds":1},{"id":10,"name":"Mountain climbers","kind":{"exercise":{"amount":{"seconds":20},"muscles":["core","shoulders"],"equipment":"bodyweight","follows_ladders":true}},"children":[],"rounds":1,"ladder":{"reps":0,"seconds":0,"is_pyramid":false},"is_paired":false,"round_rest":0,"fewest_rounds":1}],"rounds":4,"ladder":{"reps":0,"seconds":0,"is_pyramid":false},"is_paired":false,"round_rest":0,"fewest_rounds":4}],"rounds":4,"ladder":{"reps":0,"seconds":0,"is_pyramid":false},"is_paired":false,"round_rest":60,"fewest_rounds":1},{"id":11,"name":"Cool-down","kind":"circuit","children":[{"id":12,"name":"Hamstring stretch","kind":{"exercise":{"amount":{"seconds":30},"muscles":[],"equipment":"bodyweight","follows_ladders":true}},"children":[],"rounds":1,"ladder":{"reps":0,"seconds":0,"is_pyramid":false},"is_paired":true,"round_rest":0,"fewest_rounds":1},{"id":13,"name":"Child's pose","kind":{"exercise":{"amount":{"seconds":60},"muscles":[],"equipment":"bodyweight","follows_ladders":true}},"children":[],"rounds":1,"ladder":{"reps":0,"seconds":0,"is_pyramid":false},"is_paired":false,"round_rest":0,"fewest_rounds":1}],"rounds":1,"ladder":{"reps":0,"seconds":0,"is_pyramid":false},"is_paired":false,"rest":5,"round_rest":0,"priority":"high","fewest_rounds":0}],"rounds":1,"ladder":{"reps":0,"seconds":0,"is_pyramid":false},"is_paired":false,"pace":20,"rest":10,"round_rest":0,"fewest_rounds":1}}],"next_id":5}