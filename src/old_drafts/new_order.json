{"id":"cc66a548-9660-4dbe-a5e8-24b22067cf98","place":"/new-order#new order","path":"/new-order","key":"1[[[\"ticket\",\"stations\"],\"{\\\"kind\\\":\\\"list\\\",\\\"isOptional\\\":false,\\\"names\\\":[],\\\"parts\\\":[{\\\"kind\\\":\\\"record\\\",\\\"isOptional\\\":false,\\\"names\\\":[\\\"id\\\",\\\"name\\\",\\\"room\\\"],\\\"parts\\\":[{\\\"kind\\\":\\\"number\\\",\\\"isOptional\\\":false,\\\"names\\\":[],\\\"parts\\\":[],\\\"rowKey\\\":null,\\\"hasPassword\\\":false},{\\\"kind\\\":\\\"text\\\",\\\"isOptional\\\":false,\\\"names\\\":[],\\\"parts\\\":[],\\\"rowKey\\\":null,\\\"hasPassword\\\":false},{\\\"kind\\\":\\\"number\\\",\\\"isOptional\\\":false,\\\"names\\\":[],\\\"parts\\\":[],\\\"rowKey\\\":null,\\\"hasPassword\\\":false}],\\\"rowKey\\\":{\\\"typeName\\\":\\\"./share/ticket.Station\\\",\\\"positions\\\":[0]},\\\"hasPassword\\\":false}],\\\"rowKey\\\":null,\\\"hasPassword\\\":false}\",[0,\"\",\"\",null,false,[]],[0,\"\",\"\",null,false,[[0,\"\",\"\",null,false,[[0,\"7\",\"7\",null,false,[]],[0,\"Grill\",\"Grill\",null,false,[]],[0,\"1\",\"1\",null,false,[]]]],[0,\"\",\"\",null,false,[[0,\"3\",\"3\",null,false,[]],[0,\"Fryer\",\"Fryer\",null,false,[]],[0,\"2\",\"2\",null,false,[]]]]]]],[[\"ticket\",\"items\"],\"{\\\"kind\\\":\\\"list\\\",\\\"isOptional\\\":false,\\\"names\\\":[],\\\"parts\\\":[{\\\"kind\\\":\\\"record\\\",\\\"isOptional\\\":false,\\\"names\\\":[\\\"id\\\",\\\"name\\\",\\\"station_id\\\",\\\"cooks_for\\\",\\\"can_wait\\\"],\\\"parts\\\":[{\\\"kind\\\":\\\"number\\\",\\\"isOptional\\\":false,\\\"names\\\":[],\\\"parts\\\":[],\\\"rowKey\\\":null,\\\"hasPassword\\\":false},{\\\"kind\\\":\\\"text\\\",\\\"isOptional\\\":false,\\\"names\\\":[],\\\"parts\\\":[],\\\"rowKey\\\":null,\\\"hasPassword\\\":false},{\\\"kind\\\":\\\"number\\\",\\\"isOptional\\\":false,\\\"names\\\":[],\\\"parts\\\":[],\\\"rowKey\\\":null,\\\"hasPassword\\\":false},{\\\"kind\\\":\\\"number\\\",\\\"isOptional\\\":false,\\\"names\\\":[],\\\"parts\\\":[],\\\"rowKey\\\":null,\\\"hasPassword\\\":false},{\\\"kind\\\":\\\"number\\\",\\\"isOptional\\\":false,\\\"names\\\":[],\\\"parts\\\":[],\\\"rowKey\\\":null,\\\"hasPassword\\\":false}],\\\"rowKey\\\":{\\\"typeName\\\":\\\"./share/ticket.Item\\\",\\\"positions\\\":[0]},\\\"hasPassword\\\":false}],\\\"rowKey\\\":null,\\\"hasPassword\\\":false}\",[0,\"\",\"\",null,false,[]],[0,\"\",\"\",null,false,[[0,\"\",\"\",null,false,[[0,\"0\",\"0\",null,false,[]],[0,\"\",\"\",null,false,[]],[0,\"7\",\"7\",null,false,[]],[0,\"\",\"\",null,false,[]],[0,\"\",\"\",null,false,[]]]]]]]]","presets":[[["ticket","stations"],"{\"kind\":\"list\",\"isOptional\":false,\"names\":[],\"parts\":[{\"kind\":\"record\",\"isOptional\":false,\"names\":[\"id\",\"name\",\"room\"],\"parts\":[{\"kind\":\"number\",\"isOptional\":false,\"names\":[],\"parts\":[],\"rowKey\":null,\"hasPassword\":false},{\"kind\":\"text\",\"isOptional\":false,\"names\":[],\"parts\":[],\"rowKey\":null,\"hasPassword\":false},{\"kind\":\"number\",\"isOptional\":false,\"names\":[],\"parts\":[],\"rowKey\":null,\"hasPassword\":false}],\"rowKey\":{\"typeName\":\"./share/ticket.Station\",\"positions\":[0]},\"hasPassword\":false}],\"rowKey\":null,\"hasPassword\":false}",[0,"","",null,false,[]],[0,"","",null,false,[[0,"","",null,false,[[0,"7","7",null,false,[]],[0,"Grill","Grill",null,false,[]],[0,"1","1",null,false,[]]]],[0,"","",null,false,[[0,"3","3",null,false,[]],[0,"Fryer","Fryer",null,false,[]],[0,"2","2",null,false,[]]]]]]],[["ticket","items"],"{\"kind\":\"list\",\"isOptional\":false,\"names\":[],\"parts\":[{\"kind\":\"record\",\"isOptional\":false,\"names\":[\"id\",\"name\",\"station_id\",\"cooks_for\",\"can_wait\"],\"parts\":[{\"kind\":\"number\",\"isOptional\":false,\"names\":[],\"parts\":[],\"rowKey\":null,\"hasPassword\":false},{\"kind\":\"text\",\"isOptional\":false,\"names\":[],\"parts\":[],\"rowKey\":null,\"hasPassword\":false},{\"kind\":\"number\",\"isOptional\":false,\"names\":[],\"parts\":[],\"rowKey\":null,\"hasPassword\":false},{\"kind\":\"number\",\"isOptional\":false,\"names\":[],\"parts\":[],\"rowKey\":null,\"hasPassword\":false},{\"kind\":\"number\",\"isOptional\":false,\"names\":[],\"parts\":[],\"rowKey\":null,\"hasPassword\":false}],\"rowKey\":{\"typeName\":\"./share/ticket.Item\",\"positions\":[0]},\"hasPassword\":false}],\"rowKey\":null,\"hasPassword\":false}",[0,"","",null,false,[]],[0,"","",null,false,[[0,"","",null,false,[[0,"0","0",null,false,[]],[0,"","",null,false,[]],[0,"7","7",null,false,[]],[0,"","",null,false,[]],[0,"","",null,false,[]]]]]]]],"changes":[[["title"],"{\"kind\":\"text\",\"isOptional\":false,\"names\":[],\"parts\":[],\"rowKey\":null,\"hasPassword\":false}",[0,"","",null,false,[]],[0,"Surprise exam","Surprise exam",null,false,[]]],[["ticket","items","[\"./share/ticket.Item\",\"0\"]","name"],"{\"kind\":\"text\",\"isOptional\":false,\"names\":[],\"parts\":[],\"rowKey\":null,\"hasPassword\":false}",[0,"","",null,false,[]],[0,"Peas","Peas",null,false,[]],[3,[0,2,3,4],-1311579901]],[["ticket","items"],"{\"kind\":\"list\",\"isOptional\":false,\"names\":[],\"parts\":[{\"kind\":\"record\",\"isOptional\":false,\"names\":[\"id\",\"name\",\"station_id\",\"cooks_for\",\"can_wait\"],\"parts\":[{\"kind\":\"number\",\"isOptional\":false,\"names\":[],\"parts\":[],\"rowKey\":null,\"hasPassword\":false},{\"kind\":\"text\",\"isOptional\":false,\"names\":[],\"parts\":[],\"rowKey\":null,\"hasPassword\":false},{\"kind\":\"number\",\"isOptional\":false,\"names\":[],\"parts\":[],\"rowKey\":null,\"hasPassword\":false},{\"kind\":\"number\",\"isOptional\":false,\"names\":[],\"parts\":[],\"rowKey\":null,\"hasPassword\":false},{\"kind\":\"number\",\"isOptional\":false,\"names\":[],\"parts\":[],\"rowKey\":null,\"hasPassword\":false}],\"rowKey\":{\"typeName\":\"./share/ticket.Item\",\"positions\":[0]},\"hasPassword\":false}],\"rowKey\":null,\"hasPassword\":false}",[0,"","",null,false,["[\"./share/ticket.Item\",\"0\"]"]],[0,"","",null,false,["[\"./share/ticket.Item\",\"0\"]",[0,"","",null,false,[[0,"577046324599477","577046324599477",null,false,[]],[0,"Cod","Cod",null,false,[]],[0,"3","3",null,false,[]],[0,"7","7",null,false,[]],[0,"","",null,false,[]]]]]]]],"fields":{"title":[{"label":"Title","text":"Surprise exam"}],"ticket.items.0.name":[{"label":"Item 1 name","text":"Peas"}],"ticket.items.0.station_id":[],"ticket.items.0.cooks_for":[],"ticket.items.0.can_wait":[],"ticket.items.1.name":[{"label":"Item 2 name","text":"Cod"}],"ticket.items.1.station_id":[{"label":"Item 2 station","text":"Fryer"}],"ticket.items.1.cooks_for":[{"label":"Item 2 cooking minutes","text":"7"}],"ticket.items.1.can_wait":[]},"changedAt":1803891610491}
