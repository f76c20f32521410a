{"event":"budget","number":1,"time":"2027-01-07T14:09:14.846697Z","dataset":"census","total":0,"budget":100}
{"event":"release","number":2,"time":"2027-01-07T14:09:15.851959Z","verdict":"charged","charge":60,"total":60,"budget":100,"dataset":"census","query":"q","seed":"1","spending":60,"sha256":"8ef02ce1e9a3e9f89f047748ef018ade09d628524a717a22e08a49c868c5284d","source":"jobs/a","file":"000002-a","ticket":"b6e3386a1a7c1bae"}
{"event":"release","number":3,"time":"2027-01-07T14:09:16.857087Z","verdict":"duplicate","charge":0,"total":60,"budget":100,"dataset":"census","query":"q","seed":"1","spending":60,"sha256":"8ef02ce1e9a3e9f89f047748ef018ade09d628524a717a22e08a49c868c5284d","source":"jobs/a","file":"000003-a","ticket":"6a4f765676a514f8"}
{"event":"release","number":4,"time":"2027-01-07T14:09:17.862039Z","verdict":"conflict","charge":0,"total":60,"budget":100,"dataset":"census","query":"q","seed":"1","spending":60,"sha256":"68a98a8b546045e25374b3d2fb020adfec40dd78c42d76cc29475687e72f6328","source":"jobs/a","file":"000004-a","ticket":"522c730a8e47d5c0"}
{"event":"release","number":5,"time":"2027-01-07T14:09:18.868456Z","verdict":"over_budget","charge":0,"total":60,"budget":100,"dataset":"census","query":"q","seed":"2","spending":60,"sha256":"dafc0c7d75f5dff4195768d7a3fc43c0d74a7b7917cd808944faa98420396607","source":"jobs/a","file":"000005-a","ticket":"1edd4ad47d8e67b5"}
{"event":"release","number":6,"time":"2027-01-07T14:09:19.875155Z","verdict":"unknown_dataset","charge":0,"total":0,"budget":0,"dataset":"tax","query":"q","seed":"3","spending":10,"sha256":"29f085f7aadd769958c8645842eadd21693a5a4a8f6b7e3fd726fae7975c7235","source":"jobs/a","file":"000006-a","ticket":"ea662118e712fe94"}
