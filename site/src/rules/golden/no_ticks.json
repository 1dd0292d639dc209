{"film":"The Hollow Range","creature":"Mossback","story":{"scenes":[{"id":1,"number":"3","title":"Beech forest, Mossback wakes","day":1,"entries":[[1,{"begin":{"stet_version":2,"block":{"design":{"shape":"horn","name":"Right horn","spot":"right_temple","claims_spot":true,"size":100,"turn":0,"detail":""}},"holds":["title","spot","claims_spot","size","turn","detail","first","second","third","leaves_mark"]}}],[2,{"begin":{"stet_version":2,"block":{"design":{"shape":"horn","name":"Left horn","spot":"left_temple","claims_spot":true,"size":100,"turn":0,"detail":""}},"holds":["title","spot","claims_spot","size","turn","detail","first","second","third","leaves_mark"]}}],[3,{"begin":{"stet_version":2,"block":{"design":{"shape":"spines","name":"Back ridge","spot":"upper_spine","claims_spot":true,"size":140,"turn":0,"detail":""}},"holds":["title","spot","claims_spot","size","turn","detail","first","second","third","leaves_mark"]}}],[4,{"begin":{"stet_version":2,"block":{"design":{"shape":"scales","name":"Lichen plates","spot":"right_shoulder","claims_spot":true,"size":120,"turn":0,"detail":""}},"holds":["title","spot","claims_spot","size","turn","detail","first","second","third","leaves_mark"]}}]]},{"id":2,"number":"8","title":"The trappers’ pit","day":1,"entries":[[5,{"begin":{"stet_version":2,"block":{"design":{"shape":"gash","name":"Stake gash","spot":"left_thigh","claims_spot":true,"size":100,"turn":30,"detail":"Silicone, mould G4"},"healing":{"first":1,"second":2,"third":7,"leaves_mark":true}},"holds":["title","spot","claims_spot","size","turn","detail","first","second","third","leaves_mark"]}}],[6,{"begin":{"stet_version":2,"block":{"design":{"shape":"caked_mud","name":"Pit clay","spot":"right_shin","claims_spot":false,"size":130,"turn":0,"detail":""},"healing":{"first":1,"second":1,"third":2,"leaves_mark":true}},"holds":["title","spot","claims_spot","size","turn","detail","first","second","third","leaves_mark"]}}],[7,{"begin":{"stet_version":2,"block":{"design":{"shape":"splatter","name":"Clay splash","spot":"left_flank","claims_spot":false,"size":130,"turn":0,"detail":""},"healing":{"first":1,"second":1,"third":2,"leaves_mark":true}},"holds":["title","spot","claims_spot","size","turn","detail","first","second","third","leaves_mark"]}}]]},{"id":3,"number":"12","title":"Chained at the sawmill","day":2,"entries":[[8,{"begin":{"stet_version":2,"block":{"design":{"shape":"shackle","name":"Iron shackle","spot":"left_wrist","claims_spot":true,"size":100,"turn":0,"detail":"Foam copy for stunts"}},"holds":["title","spot","claims_spot","size","turn","detail","first","second","third","leaves_mark"]}}],[9,{"begin":{"stet_version":2,"block":{"design":{"shape":"bruise","name":"Rifle-butt bruise","spot":"right_ribs","claims_spot":true,"size":100,"turn":0,"detail":""},"healing":{"first":1,"second":3,"third":5,"leaves_mark":false}},"holds":["title","spot","claims_spot","size","turn","detail","first","second","third","leaves_mark"]}}]]},{"id":4,"number":"17","title":"Breakout, the dogs attack","day":3,"entries":[[2,"end"],[10,{"begin":{"stet_version":2,"block":{"design":{"shape":"stump","name":"Snapped horn","spot":"left_temple","claims_spot":true,"size":100,"turn":0,"detail":""}},"holds":["title","spot","claims_spot","size","turn","detail","first","second","third","leaves_mark"]}}],[11,{"begin":{"stet_version":2,"block":{"design":{"shape":"claw_marks","name":"Dog claws","spot":"left_chest","claims_spot":true,"size":130,"turn":0,"detail":""},"healing":{"first":1,"second":2,"third":7,"leaves_mark":true}},"holds":["title","spot","claims_spot","size","turn","detail","first","second","third","leaves_mark"]}}],[12,{"begin":{"stet_version":2,"block":{"design":{"shape":"bite","name":"Dog bite","spot":"right_calf","claims_spot":true,"size":100,"turn":0,"detail":""},"healing":{"first":1,"second":2,"third":7,"leaves_mark":true}},"holds":["title","spot","claims_spot","size","turn","detail","first","second","third","leaves_mark"]}}]]},{"id":5,"number":"21A","title":"Crossing the braided river","day":4,"entries":[[6,"end"],[7,"end"],[13,{"begin":{"stet_version":2,"block":{"design":{"shape":"note","name":"Soaked through","spot":"nape","claims_spot":false,"size":100,"turn":0,"detail":"Glycerine between takes"}},"holds":["title","spot","claims_spot","size","turn","detail","first","second","third","leaves_mark"]}}]]},{"id":6,"number":"26","title":"Ada’s hut","day":6,"entries":[[13,"end"],[14,{"begin":{"stet_version":2,"block":{"design":{"shape":"bandage","name":"Flour-sack wrap","spot":"right_forearm","claims_spot":true,"size":100,"turn":0,"detail":""}},"holds":["title","spot","claims_spot","size","turn","detail","first","second","third","leaves_mark"]}}],[15,{"begin":{"stet_version":2,"block":{"design":{"shape":"pendant","name":"Ada’s whistle","spot":"throat","claims_spot":true,"size":100,"turn":0,"detail":""}},"holds":["title","spot","claims_spot","size","turn","detail","first","second","third","leaves_mark"]}}]]},{"id":7,"number":"33","title":"Fire on the tussock","day":10,"entries":[[8,"end"],[16,{"begin":{"stet_version":2,"block":{"design":{"shape":"burn","name":"Tussock burn","spot":"left_shoulder_blade","claims_spot":true,"size":130,"turn":0,"detail":""},"healing":{"first":1,"second":4,"third":9,"leaves_mark":true}},"holds":["title","spot","claims_spot","size","turn","detail","first","second","third","leaves_mark"]}}]]},{"id":8,"number":"38","title":"Stand at the saddle","day":12,"entries":[[14,"end"],[17,{"begin":{"stet_version":2,"block":{"design":{"shape":"armour","name":"Roofing-iron guard","spot":"right_shoulder","claims_spot":true,"size":120,"turn":0,"detail":""}},"holds":["title","spot","claims_spot","size","turn","detail","first","second","third","leaves_mark"]}}]]},{"id":9,"number":"44","title":"Home to the valley","day":30,"entries":[[17,"end"]]}]},"order":[2,9,1,6,3,4,8,7,5],"format":"changed_settings","days":[{"name":"Forest","scenes":[2,9,1]},{"name":"Studio","scenes":[6,3,4]},{"name":"High country","scenes":[8,7,5]}]}