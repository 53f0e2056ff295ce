{"id":"11ca5106-2a91-4e7c-841d-fc933def93ce","place":"/orders/ORDER_ID/edit#order","path":"/orders/ORDER_ID/edit","key":"ORDER_ID[]","presets":[],"changes":[[["title"],"{\"kind\":\"text\",\"isOptional\":false,\"names\":[],\"parts\":[],\"rowKey\":null,\"hasPassword\":false}",[0,"Table 4","Table 4",null,false,[]],[0,"Surprise exam","Surprise exam",null,false,[]]],[["ticket","items","[\"./share/ticket.Item\",\"1\"]","cooks_for"],"{\"kind\":\"number\",\"isOptional\":false,\"names\":[],\"parts\":[],\"rowKey\":null,\"hasPassword\":false}",[0,"6","6",null,false,[]],[0,"5","5",null,false,[]],[3,[0,1,2,4],-1760908812]],[["ticket","items"],"{\"kind\":\"list\",\"isOptional\":false,\"names\":[],\"parts\":[{\"kind\":\"record\",\"isOptional\":false,\"names\":[\"id\",\"name\",\"station_id\",\"cooks_for\",\"can_wait\"],\"parts\":[{\"kind\":\"number\",\"isOptional\":false,\"names\":[],\"parts\":[],\"rowKey\":null,\"hasPassword\":false},{\"kind\":\"text\",\"isOptional\":false,\"names\":[],\"parts\":[],\"rowKey\":null,\"hasPassword\":false},{\"kind\":\"number\",\"isOptional\":false,\"names\":[],\"parts\":[],\"rowKey\":null,\"hasPassword\":false},{\"kind\":\"number\",\"isOptional\":false,\"names\":[],\"parts\":[],\"rowKey\":null,\"hasPassword\":false},{\"kind\":\"number\",\"isOptional\":false,\"names\":[],\"parts\":[],\"rowKey\":null,\"hasPassword\":false}],\"rowKey\":{\"typeName\":\"./share/ticket.Item\",\"positions\":[0]},\"hasPassword\":false}],\"rowKey\":null,\"hasPassword\":false}",[0,"","",null,false,["[\"./share/ticket.Item\",\"1\"]",[0,"","",null,false,[[0,"2","2",null,false,[]],[0,"Fries","Fries",null,false,[]],[0,"3","3",null,false,[]],[0,"4","4",null,false,[]],[0,"1","1",null,false,[]]]],"[\"./share/ticket.Item\",\"3\"]"]],[0,"","",null,false,["[\"./share/ticket.Item\",\"1\"]","[\"./share/ticket.Item\",\"3\"]",[0,"","",null,false,[[0,"516909676996847","516909676996847",null,false,[]],[0,"Peas","Peas",null,false,[]],[0,"3","3",null,false,[]],[0,"3","3",null,false,[]],[0,"9","9",null,false,[]]]]]]]],"fields":{"title":[{"label":"Title","text":"Surprise exam"}],"ticket.items.0.name":[],"ticket.items.0.station_id":[],"ticket.items.0.cooks_for":[{"label":"Item 1 cooking minutes","text":"5"}],"ticket.items.0.can_wait":[],"ticket.items.1.name":[],"ticket.items.1.station_id":[],"ticket.items.1.cooks_for":[],"ticket.items.1.can_wait":[],"ticket.items.2.name":[{"label":"Item 3 name","text":"Peas"}],"ticket.items.2.station_id":[{"label":"Item 3 station","text":"Fryer"}],"ticket.items.2.cooks_for":[{"label":"Item 3 cooking minutes","text":"3"}],"ticket.items.2.can_wait":[{"label":"Item 3 waiting minutes","text":"9"}],"ticket.items.3.name":[{"label":"Item 4 name","text":"Peas"}],"ticket.items.3.station_id":[{"label":"Item 4 station","text":"Fryer"}],"ticket.items.3.cooks_for":[{"label":"Item 4 cooking minutes","text":"3"}],"ticket.items.3.can_wait":[{"label":"Item 4 waiting minutes","text":"9"}],"-":[{"label":"","text":"You removed a row."}]},"changedAt":1803891605384}
