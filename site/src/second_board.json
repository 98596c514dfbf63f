{"stet_version":2,"pace":{"pour_seconds":20,"leeway":30},"bottles":[],
"started":{"runs":[{
"card":{"number":1,"rolls":[{"member":"Ada","film":""}],"steps":[{"seconds":240},{"seconds":60},{"seconds":180},{"seconds":300}],"rhythm":"each_minute"},
"pace":{"pour_seconds":20,"leeway":30},"times":[240,60,180,300],
"pours":[{"from":1803891600,"to":1803891650},{"from":1803891840,"to":1803891890},{"from":1803891900,"to":1803891950},{"from":1803892080,"to":1803892130},{"from":1803892380,"to":1803892430}],
"shakes":[{"from":1803891660,"to":1803891700},{"from":1803891720,"to":1803891760},{"from":1803891780,"to":1803891820},{"from":1803891960,"to":1803892000},{"from":1803892020,"to":1803892060}],
"made":1,"was_on_time":true}]},"waiting":[]}
