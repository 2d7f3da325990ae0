{
  "name": "Random",
  "camera": {"width": 24, "height": 16, "field_of_view": 50},
  "keys": [
    {"frame": 2, "x": -27.2388901032048, "y": -14.588669568606651, "z": 13.465377460435617, "zoom": 1.362111892181143, "pan": 14.566887096100459, "tilt": -1.8265701971831816, "roll": -191.52859674304457, "ease": "smooth"},
    {"frame": 6, "y": -16.403172845820336, "ease": "smooth"},
    {"frame": 8, "x": 13.801195867957079, "zoom": 1.2455155206840902, "pan": 22.442648359135514, "tilt": -5.620341014814427}
  ],
  "layers": [
    {"name": "trees", "depth": 80.9508329160087},
    {"name": "arch", "depth": 78.14322279993863, "cutout": true},
    {"name": "wall", "depth": 100}
  ],
  "solids": [
    {"depth": 80.9508329160087, "outline": [[91.72827746577977, 30.065354481146382], [16.068154802575496, 68.60269364713375], [-3.4128214213508627, 4.008379467442959], [-10.796980910610621, -29.991014877502472], [90.66241062249097, -26.810285231232328]], "holes": [[[45.87652456355501, 39.82683068290956], [65.31294276261261, 33.01153740611294], [65.95578681127185, 52.16088383434012], [41.16884470351817, 18.32595009538117], [43.90606273298968, 54.02837877423663]]]},
    {"depth": 35.9530493201844, "outline": [[1.8415488958794541, -25.691154728538688], [1.7353489711249845, -14.278528742712957], [-7.147632127394652, -24.297857896233072], [7.589031376032008, -20.776286417979772], [3.6421377134343027, -16.147306604946998], [-11.663719215530904, -14.306622459502176]], "holes": [[[0.34981561732597743, -19.478641057956818], [-1.9434571618552086, -18.63441218184762], [-3.8889621684023745, -18.389044200053025], [-3.8190112688521536, -22.292357496423396], [-1.0253237049161836, -23.623572494913002], [-0.27751574225738596, -21.052846598671323]]]},
    {"depth": 27.197498696906667, "outline": [[15.520761321063757, -24.162559880947413], [31.63315478171786, 20.27827181206662], [49.87252564974732, -9.885713932707835], [42.17312640741946, 5.291700532710756], [6.189655968857739, -25.83938505858346], [13.932424390270643, 4.029515046729662]], "holes": [[[22.185578304616612, 7.044838571338236], [17.51322801855136, 11.07382014277641], [12.947892005126914, 6.608722204972061], [11.348374433310555, 0.5186556485958289], [14.019727185401383, -1.8146978862792897], [19.249319976016256, -5.65928444211905], [23.05795560346185, 0.34603133719372403]], [[27.81366975679842, 10.035792922163452], [23.978731526812616, 11.203991322893826], [16.593293422188616, 10.440146214464104], [24.63001907077171, 3.1176891441954826], [32.43667708423577, 1.7637475364378092]]]},
    {"depth": 66.67859630274836, "outline": [[9.701801357302159, 3.2777569771918778], [-45.33258920008592, 7.870239704063515], [-48.86772010774989, -53.344961204651675], [13.487125533036483, -65.00054267286373]], "holes": [[[-17.127703183325487, -9.93905473707475], [-37.74158996723256, -20.208929596454393], [-22.183531490426038, -33.157441111123305], [-22.61531462987906, -2.5994595735751176], [-28.995680766520422, -37.01828286647665]]], "sheer": true},
    {"depth": 80.9508329160087, "outline": [[53.82780510191999, 17.164848266312923], [19.931577303021577, 44.575177319611825], [10.836699705825492, 31.971586557128983], [-13.848897279990101, 5.657687997954431], [41.071639186163395, -25.797275624334763], [57.15838332353894, 9.618718976930314]], "holes": [[[36.154662392384566, 21.14706221152805], [31.314090977075864, 25.69216752496249], [25.793894612458107, 26.396781584392098], [23.787090136205258, 19.43453126784218], [28.683482946793035, 12.00033961935124], [43.12381665089053, 11.339661653360864]]]},
    {"depth": 78.14322279993863, "outline": [[-50.58317933717568, 39.27175497434368], [-68.94500871669237, 16.093984878533075], [-15.244228212806007, -17.885471630004538]], "holes": [[[-24.857076302661696, 20.349358300309234], [-50.54091351617839, 16.65126438490829], [-29.94952086409427, 7.732545219201178]]]}
  ],
  "border": 1,
  "brush": 8
}
