{"op":"nest","call":"two-small","patience":20000,"cloth":{"width":9,"plaid":{"along":2,"across":2}},"sizes":[{"name":"S","count":2,"pieces":[{"name":"back","rows":["....##","..####","######","######","..####","....##"],"turns":[0,180]},{"name":"front","pair":true,"rows":["######","..####","....##"],"turns":[0,180]},{"name":"band","rows":["#####"],"turns":[0,90]}],"seams":[{"a":{"piece":"back","x":5,"y":0},"b":{"piece":"front","hand":"left","x":5,"y":2}},{"a":{"piece":"back","x":5,"y":5},"b":{"piece":"front","hand":"right","x":5,"y":2}}]}]}
