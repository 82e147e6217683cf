{"op":"nest","call":"a","patience":20000,"cloth":{"width":75,"plaid":{"along":8,"across":8}},"sizes":[{"name":"S","count":6,"pieces":[{"name":"front","turns":[0,180],"rows":["........................#",".....................####","..................#######","..............###########","...........##############",".......##################","....#####################","#########################","#########################","#########################","#########################","#########################","#########################","#########################","#########################","#########################","#########################","#########################","#########################","#########################","#########################","#########################","#########################","#########################","....#####################",".......##################","...........##############","..............###########","..................#######",".....................####","........................#"]},{"name":"back","turns":[0,180],"rows":["........................#",".....................####","..................#######","..............###########","...........##############",".......##################","....#####################","#########################","#########################","#########################","#########################","#########################","#########################","#########################","#########################","#########################","#########################","#########################","#########################","#########################","#########################","#########################","#########################","#########################","....#####################",".......##################","...........##############","..............###########","..................#######",".....................####","........................#"]},{"name":"band","turns":[0,90],"rows":["##################################","##################################","##################################"]},{"name":"pocket","pair":true,"turns":[0,180],"rows":["#########","#########","#########","#########","#########","######...","###......"]}],"seams":[{"a":{"piece":"front","x":24,"y":0},"b":{"piece":"back","x":24,"y":30}}],"stripes":[{"piece":"front","x":24,"y":15,"along":[3],"across":[0,4]}]}]}
