{"id":"1f261fed-fb90-48be-945c-198f1314039f","place":"/today#result for test 0 of pour 1","path":"/today","key":"1,0[]","presets":[],"changes":[[["cube"],"{\"kind\":\"number\",\"isOptional\":true,\"names\":[],\"parts\":[],\"rowKey\":null,\"hasPassword\":false}",[5,"","",null,false,[]],[1,"2","2",null,false,[]]],[["load"],"{\"kind\":\"number\",\"isOptional\":false,\"names\":[],\"parts\":[],\"rowKey\":null,\"hasPassword\":false}",[0,"","",null,false,[]],[0,"1130","1130.0",null,false,[]]],[["day"],"{\"kind\":\"parsed\",\"isOptional\":true,\"names\":[],\"parts\":[],\"rowKey\":null,\"hasPassword\":false}",[5,"","",null,false,[]],[1,"2027-02-28","2027-02-28",null,false,[]]]],"fields":{"cube":[{"label":"Cube","text":"2"}],"load":[{"label":"Load (kN)","text":"1130"}],"day":[{"label":"Crushed on, if not today","text":"2027-02-28"}]},"changedAt":1803891600457}
