{"journal":{"stet_version":3,"layout":"macropad","entries":[{"did":["place_controller"]},{"did":["solder_controller"]},{"did":[{"place_diodes":0},{"fit":["diode",{"row":0,"column":0}]},{"fit":["diode",{"row":0,"column":1}]},{"fit":["diode",{"row":0,"column":2}]},{"place_diodes":1},{"fit":["diode",{"row":1,"column":0}]},{"fit":["diode",{"row":1,"column":1}]},{"fit":["diode",{"row":1,"column":2}]},{"place_diodes":2},{"fit":["diode",{"row":2,"column":0}]},{"fit":["diode",{"row":2,"column":1}]},{"fit":["diode",{"row":2,"column":2}]}]},{"marked":[[{"row":0,"column":0},{"row":0,"column":1},{"row":0,"column":2},{"row":1,"column":0},{"row":1,"column":1},{"row":1,"column":2},{"row":2,"column":0},{"row":2,"column":1},{"row":2,"column":2}],"responds"]},"ended_checkpoint",{"did":[{"fit":["socket",{"row":0,"column":0}]},{"fit":["socket",{"row":0,"column":1}]},{"fit":["socket",{"row":0,"column":2}]},{"fit":["socket",{"row":1,"column":0}]},{"fit":["socket",{"row":1,"column":1}]},{"fit":["socket",{"row":1,"column":2}]},{"fit":["socket",{"row":2,"column":0}]},{"fit":["socket",{"row":2,"column":1}]},{"fit":["socket",{"row":2,"column":2}]}]},{"marked":[[{"row":0,"column":0},{"row":0,"column":1},{"row":0,"column":2},{"row":1,"column":0},{"row":1,"column":1},{"row":1,"column":2},{"row":2,"column":0},{"row":2,"column":1},{"row":2,"column":2}],"responds"]},"ended_checkpoint",{"did":[{"fit":["switch",{"row":0,"column":0}]},{"fit":["switch",{"row":0,"column":1}]},{"fit":["switch",{"row":0,"column":2}]},{"fit":["switch",{"row":1,"column":0}]},{"fit":["switch",{"row":1,"column":1}]},{"fit":["switch",{"row":1,"column":2}]},{"fit":["switch",{"row":2,"column":0}]},{"fit":["switch",{"row":2,"column":1}]},{"fit":["switch",{"row":2,"column":2}]}]},{"marked":[[{"row":0,"column":0},{"row":0,"column":1},{"row":0,"column":2},{"row":1,"column":0},{"row":1,"column":1},{"row":1,"column":2},{"row":2,"column":0},{"row":2,"column":1},{"row":2,"column":2}],"responds"]},{"marked":[[{"row":1,"column":1}],"dead"]},"ended_checkpoint",{"did":[{"repair":{"joint":["switch",{"row":1,"column":1}]}}]},{"marked":[[{"row":0,"column":0},{"row":0,"column":1},{"row":0,"column":2},{"row":1,"column":0},{"row":1,"column":1},{"row":1,"column":2},{"row":2,"column":0},{"row":2,"column":1},{"row":2,"column":2}],"responds"]},{"marked":[[{"row":1,"column":1}],"dead"]},"ended_checkpoint",{"did":[{"repair":{"dud":["switch",{"row":1,"column":1}]}}]},{"marked":[[{"row":0,"column":0},{"row":0,"column":1},{"row":0,"column":2},{"row":1,"column":0},{"row":1,"column":1},{"row":1,"column":2},{"row":2,"column":0},{"row":2,"column":1},{"row":2,"column":2}],"responds"]},{"marked":[[{"row":1,"column":1}],"dead"]},"ended_checkpoint",{"did":[{"remove":["switch",{"row":1,"column":1}]}]}]}}