{
  "name": "Seq 12, shot 40",
  "camera": {"width": 1920, "height": 1080, "field_of_view": 50},
  "border": 48,
  "keys": [
    {"frame": 1, "x": 0, "y": 0, "z": 0},
    {"frame": 48, "x": 340, "y": -60, "roll": -6, "ease": "smooth"},
    {"frame": 96, "x": 620, "y": -20, "z": 120, "zoom": 1.25, "pan": 7, "tilt": 3, "roll": 4, "ease": "smooth"},
    {"frame": 120}
  ],
  "layers": [
    {"name": "sky", "depth": 6000},
    {"name": "mountains", "depth": 2600},
    {"name": "village", "depth": 1300},
    {"name": "ruin", "depth": 700, "cutout": true}
  ],
  "solids": [
    {"name": "Peaks", "depth": 2600, "outline": [
      [-1500, 60], [-1050, -260], [-820, -120], [-430, -470], [-150, -210], [60, -300], [480, 20],
      [900, -380], [1130, -240], [1380, -520], [1800, -130], [2400, -260], [2400, 1100], [-1500, 1100]]},
    {"name": "Hill", "depth": 1300, "outline": [
      [-800, 190], [-450, 120], [-100, 100], [250, 140], [600, 90], [950, 50], [1500, 120],
      [1500, 600], [-800, 600]]},
    {"name": "Church", "depth": 1300, "outline": [
      [690, 100], [690, -40], [730, -170], [770, -40], [770, -10], [900, -10], [930, 30], [930, 100]]},
    {"name": "Wall", "depth": 700,
     "outline": [[-420, -300], [-170, -300], [-150, -150], [-90, -120], [-70, -30], [20, 10], [60, 110],
                 [400, 130], [700, 105], [1100, 135], [1100, 320], [-420, 320]],
     "holes": [[[-270, 60], [-270, -60], [-255, -95], [-225, -115], [-195, -95], [-180, -60], [-180, 60]]]}
  ]
}
