{"pace":{"pour_seconds":20,"leeway":5},
"bottles":[{"id":{"bath":"develop","serial":1},"name":"ID-11","capacity":6,"treated":2,"adjustment":{"percent":10,"per_rolls":1}}],
"started":{"runs":[{
"card":{"number":1,"rolls":[{"member":"Ada","film":""}],"steps":[{"seconds":240,"bottle":{"bath":"develop","serial":1}},{"seconds":60},{"seconds":180,"bottle":{"bath":"fix","serial":2}},{"seconds":300}],"rhythm":"each_minute"},
"pace":{"pour_seconds":20,"leeway":5},"times":[264,60,180,300],
"pours":[{"from":0,"to":25},{"from":264,"to":289},{"from":324,"to":349},{"from":504,"to":529},{"from":804,"to":829}],
"shakes":[{"from":60,"to":75},{"from":120,"to":135},{"from":180,"to":195},{"from":240,"to":255},{"from":384,"to":399},{"from":444,"to":459}],
"made":1}]},
"waiting":[{"number":2,"rolls":[{"member":"Ada","film":""}],"steps":[{"seconds":240,"bottle":{"bath":"develop","serial":1}},{"seconds":60},{"seconds":180,"bottle":{"bath":"fix","serial":2}},{"seconds":300}],"rhythm":"each_minute"}]}
