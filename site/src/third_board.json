{"stet_version":3,"pace":{"pour_seconds":20,"leeway":5},
"bottles":[{"id":{"bath":"develop","serial":1},"name":"ID-11","capacity":6,"treated":2,"adjustment":{"percent":10,"per_rolls":1}},{"id":{"bath":"fix","serial":2},"name":"Rapid","capacity":20,"treated":3,"adjustment":{"percent":25,"per_rolls":4}}],
"started":{"runs":[{
"card":{"number":1,"rolls":[{"member":"Ada","film":""}],"steps":[{"seconds":240,"bottle":{"bath":"develop","serial":1}},{"seconds":60},{"seconds":180,"bottle":{"bath":"fix","serial":2}},{"seconds":300}],"rhythm":"each_minute"},
"pace":{"pour_seconds":20,"leeway":5},"times":[264,60,180,300],
"pours":[{"from":1803891600,"to":1803891625},{"from":1803891864,"to":1803891889},{"from":1803891924,"to":1803891949},{"from":1803892104,"to":1803892129},{"from":1803892404,"to":1803892429}],
"shakes":[{"from":1803891660,"to":1803891675},{"from":1803891720,"to":1803891735},{"from":1803891780,"to":1803891795},{"from":1803891840,"to":1803891855},{"from":1803891984,"to":1803891999},{"from":1803892044,"to":1803892059}],
"made":1,"was_on_time":true,"pressed_at":1803891600}]},
"waiting":[{"number":2,"rolls":[{"member":"Ada","film":""}],"steps":[{"seconds":240,"bottle":{"bath":"develop","serial":1}},{"seconds":60},{"seconds":180,"bottle":{"bath":"fix","serial":2}},{"seconds":300}],"rhythm":"each_minute"}],"is_sample":false}
