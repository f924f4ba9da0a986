<svg xmlns="http://www.w3.org/2000/svg" width="1100" height="1004" viewBox="0 0 1100 1004" role="img" font-family="Helvetica, Arial, sans-serif" font-size="14" fill="#1f2933">
<title>Are the predictions honest?</title>
<clipPath id="frame"><rect width="440" height="440"/></clipPath>
<rect width="1100" height="1004" fill="white"/>
<text x="80" y="44" font-size="26" font-weight="bold">Are the predictions honest?</text>
<g transform="translate(80 74)" font-size="13">
<path d="M2,0 h24" stroke="#14508c" stroke-width="5.00" stroke-linecap="round"/>
<text x="36" y="4">Recall in each pool</text>
<path d="M190,0 h28" stroke="#5f6b78" stroke-width="1.25" stroke-dasharray="6 4"/>
<text x="226" y="4">Ideal</text>
<rect x="292" y="-7" width="28" height="14" fill="#7fb2e0" opacity="0.55"/>
<text x="328" y="4">95% band for the whole curve</text>
<rect x="540" y="-7" width="28" height="14" fill="#c2381f" opacity="0.45"/>
<text x="576" y="4">Overconfident: band and answers are below the ideal</text>
<rect y="17" width="28" height="14" fill="#8793a1"/>
<text x="36" y="28">Bars count the answers</text>
<rect x="292" y="17" width="28" height="14" fill="#c2381f"/>
<text x="328" y="28">Those in overconfident ranges</text>
</g>
<text x="1060" y="44" font-size="12" text-anchor="end" fill="#5f6b78">Seed 1</text>
<g class="short" transform="translate(80 204)">
<text y="-54" font-size="18" font-weight="bold">Short gaps: under 7 days</text>
<text y="-33" fill="#5f6b78">10,622 answers in 47 pools</text>
<rect width="440" height="440" fill="none" stroke="#e3e7eb"/>
<g font-size="12" fill="#5f6b78"><path d="M0.00,0 V440" stroke="#e3e7eb"/>
<text class="across" x="0.00" y="458" text-anchor="middle">0%</text>
<path d="M88.00,0 V440" stroke="#e3e7eb"/>
<text class="across" x="88.00" y="458" text-anchor="middle">20%</text>
<path d="M176.00,0 V440" stroke="#e3e7eb"/>
<text class="across" x="176.00" y="458" text-anchor="middle">40%</text>
<path d="M264.00,0 V440" stroke="#e3e7eb"/>
<text class="across" x="264.00" y="458" text-anchor="middle">60%</text>
<path d="M352.00,0 V440" stroke="#e3e7eb"/>
<text class="across" x="352.00" y="458" text-anchor="middle">80%</text>
<path d="M440.00,0 V440" stroke="#e3e7eb"/>
<text class="across" x="440.00" y="458" text-anchor="middle">100%</text>
<path d="M0,440.00 H440" stroke="#e3e7eb"/>
<text class="up" x="-8" y="444.00" text-anchor="end">0%</text>
<path d="M0,352.00 H440" stroke="#e3e7eb"/>
<text class="up" x="-8" y="356.00" text-anchor="end">20%</text>
<path d="M0,264.00 H440" stroke="#e3e7eb"/>
<text class="up" x="-8" y="268.00" text-anchor="end">40%</text>
<path d="M0,176.00 H440" stroke="#e3e7eb"/>
<text class="up" x="-8" y="180.00" text-anchor="end">60%</text>
<path d="M0,88.00 H440" stroke="#e3e7eb"/>
<text class="up" x="-8" y="92.00" text-anchor="end">80%</text>
<path d="M0,0.00 H440" stroke="#e3e7eb"/>
<text class="up" x="-8" y="4.00" text-anchor="end">100%</text>
</g>
<text x="220" y="480" text-anchor="middle">Predicted chance of remembering</text>
<text transform="translate(-48 220) rotate(-90)" text-anchor="middle">Actually recalled</text>
<text y="-14" fill="#5f6b78">No range is clearly overconfident</text>

<g class="band" fill="#7fb2e0" opacity="0.55" clip-path="url(#frame)"><polygon points="22.56,373.01 22.57,373.01 22.60,372.16 23.10,372.16 23.24,372.16 24.03,372.16 24.50,369.32 26.18,369.32 26.65,364.54 28.58,364.54 28.65,359.93 30.67,359.93 30.89,355.11 32.99,355.11 33.02,352.56 35.09,352.56 35.32,351.20 37.07,351.20 37.55,348.67 39.55,348.67 39.71,344.09 41.61,344.09 41.98,343.10 43.98,343.10 44.04,339.05 46.15,339.05 46.22,336.99 48.29,336.99 48.42,333.57 50.24,333.57 50.75,331.88 52.72,331.88 52.87,331.88 54.82,331.88 55.04,329.19 57.19,329.19 57.41,326.99 58.94,326.99 59.43,326.99 61.46,326.99 61.61,326.99 63.48,326.99 63.97,326.99 65.71,326.99 66.09,326.99 68.08,326.99 68.37,326.99 70.27,326.99 70.61,326.99 72.41,326.99 72.94,326.99 74.73,326.99 75.47,326.36 76.99,326.36 77.06,323.79 77.91,323.79 77.91,321.76 79.07,321.76 79.08,321.76 79.15,321.76 79.21,311.37 81.39,311.37 81.41,310.01 83.58,310.01 83.63,304.12 85.75,304.12 85.80,298.40 87.97,298.40 88.04,295.36 90.18,295.36 90.21,293.90 92.38,293.90 92.47,293.80 94.50,293.80 94.62,291.26 96.77,291.26 96.86,289.39 98.90,289.39 99.06,286.24 101.19,286.24 101.28,285.69 103.39,285.69 103.42,281.49 105.50,281.49 105.74,278.01 107.67,278.01 107.95,275.67 109.89,275.67 110.02,274.54 112.19,274.54 112.21,271.44 114.29,271.44 114.43,271.09 116.57,271.09 116.72,268.36 118.78,268.36 118.86,267.19 120.83,267.19 121.15,265.15 123.16,265.15 123.36,265.01 125.40,265.01 125.44,261.73 127.44,261.73 127.61,261.73 129.78,261.73 129.82,257.64 131.99,257.64 132.16,253.40 134.18,253.40 134.39,247.81 136.30,247.81 136.69,246.18 138.56,246.18 138.65,244.13 140.78,244.13 140.96,243.42 142.96,243.42 143.02,241.21 145.18,241.21 145.24,239.78 147.34,239.78 147.48,239.78 149.06,239.78 149.60,239.22 151.71,239.22 151.85,236.61 153.99,236.61 154.02,235.97 156.16,235.97 156.53,232.92 158.37,232.92 158.53,228.49 160.59,228.49 160.66,227.32 162.52,227.32 162.87,223.66 164.96,223.66 165.08,223.66 167.17,223.66 167.31,223.66 169.40,223.66 169.46,221.80 171.54,221.80 171.61,220.16 173.79,220.16 174.03,220.16 175.97,220.16 176.04,219.16 178.19,219.16 178.21,215.29 180.28,215.29 180.54,210.88 182.49,210.88 182.68,210.88 184.68,210.88 184.84,206.64 186.91,206.64 187.08,200.03 189.07,200.03 189.42,194.09 191.24,194.09 191.53,191.61 193.51,191.61 193.76,188.85 195.76,188.85 195.94,188.85 197.97,188.85 198.07,186.42 200.08,186.42 200.24,173.47 202.34,173.47 202.41,169.15 204.56,169.15 204.69,168.09 206.38,168.09 207.02,164.20 208.96,164.20 209.05,162.68 211.02,162.68 211.31,160.74 213.27,160.74 213.45,157.84 215.48,157.84 215.62,156.94 217.80,156.94 217.97,156.94 219.84,156.94 220.05,156.94 222.02,156.94 222.21,155.87 224.39,155.87 224.49,155.67 226.58,155.67 226.70,154.35 228.78,154.35 228.94,152.47 230.67,152.47 231.12,150.95 232.95,150.95 233.52,146.42 235.29,146.42 235.41,145.36 237.47,145.36 237.70,144.51 239.74,144.51 239.98,139.56 241.90,139.56 242.00,135.44 244.20,135.44 244.23,131.66 246.37,131.66 246.42,129.65 248.38,129.65 248.61,129.42 250.75,129.42 250.81,124.37 252.96,124.37 253.20,124.37 255.05,124.37 255.25,121.61 257.39,121.61 257.41,118.51 259.59,118.51 259.94,115.13 261.76,115.13 261.83,110.57 264.00,110.57 264.16,108.51 266.16,108.51 266.40,105.47 268.39,105.47 268.83,102.97 270.60,102.97 270.66,102.12 272.64,102.12 272.85,99.92 274.98,99.92 275.01,99.92 277.15,99.92 277.21,99.38 279.40,99.38 279.44,97.88 281.37,97.88 281.60,95.33 283.71,95.33 283.80,93.26 285.97,93.26 286.12,93.26 287.95,93.26 288.21,91.81 290.37,91.81 290.42,89.72 292.55,89.72 292.64,88.93 294.80,88.93 294.80,86.73 296.98,86.73 297.10,86.40 299.05,86.40 299.21,86.40 301.39,86.40 301.43,85.84 303.56,85.84 303.67,85.40 305.78,85.40 305.80,84.84 307.95,84.84 308.16,84.53 310.20,84.53 310.23,83.22 312.37,83.22 312.45,83.22 314.58,83.22 314.66,82.95 316.70,82.95 316.81,82.77 318.99,82.77 319.00,79.31 321.17,79.31 321.27,76.16 323.36,76.16 323.40,73.67 325.58,73.67 325.69,73.55 327.79,73.55 327.81,71.78 329.94,71.78 330.21,69.75 332.19,69.75 332.21,68.42 334.38,68.42 334.45,68.02 336.53,68.02 336.64,67.52 338.78,67.52 338.86,67.06 340.99,67.06 341.00,64.68 343.18,64.68 343.20,62.76 345.30,62.76 345.40,61.82 347.57,61.82 347.63,59.74 349.77,59.74 349.83,58.68 351.99,58.68 352.01,58.47 354.17,58.47 354.21,58.03 356.40,58.03 356.42,57.38 358.59,57.38 358.61,52.96 360.80,52.96 360.81,51.79 362.98,51.79 363.01,49.87 365.19,49.87 365.22,48.04 367.39,48.04 367.40,45.39 369.58,45.39 369.70,44.13 371.80,44.13 371.81,40.54 373.98,40.54 374.00,38.83 376.20,38.83 376.20,37.75 378.37,37.75 378.40,36.26 380.57,36.26 380.62,34.34 382.79,34.34 382.82,34.34 385.00,34.34 385.01,33.33 387.15,33.33 387.22,31.82 389.39,31.82 389.40,30.94 391.59,30.94 391.62,30.36 393.78,30.36 393.80,29.01 395.94,29.01 395.94,29.01 395.99,29.01 396.01,24.38 398.19,24.38 398.22,21.97 400.22,21.97 400.23,21.83 400.40,21.83 400.41,19.52 402.30,19.52 402.31,19.34 402.60,19.34 402.60,18.32 404.50,18.32 404.50,18.32 404.80,18.32 404.81,18.00 406.51,18.00 406.51,17.78 406.97,17.78 407.00,17.30 408.58,17.30 408.58,16.70 409.19,16.70 409.20,15.56 410.55,15.56 410.58,15.53 411.39,15.53 411.41,14.61 413.01,14.61 413.03,14.18 413.60,14.18 413.60,11.13 415.12,11.13 415.13,8.94 415.80,8.94 415.81,6.16 417.64,6.16 417.66,4.15 417.99,4.15 418.01,0.54 419.65,0.54 419.66,0.14 420.20,0.14 420.23,0.00 421.31,0.00 421.31,0.00 421.65,0.00 421.66,0.00 421.74,0.00 421.76,0.00 421.78,0.00 421.79,0.00 421.79,0.00 421.79,32.50 421.79,32.50 421.78,33.12 421.76,33.12 421.74,34.90 421.66,34.90 421.65,35.62 421.31,35.62 421.31,37.42 420.23,37.42 420.20,38.07 419.66,38.07 419.65,39.42 418.01,39.42 417.99,39.68 417.66,39.68 417.64,40.58 415.81,40.58 415.80,41.40 415.13,41.40 415.12,42.00 413.60,42.00 413.60,42.00 413.03,42.00 413.01,43.54 411.41,43.54 411.39,45.56 410.58,45.56 410.55,47.49 409.20,47.49 409.19,48.41 408.58,48.41 408.58,54.53 407.00,54.53 406.97,55.78 406.51,55.78 406.51,57.70 404.81,57.70 404.80,59.09 404.50,59.09 404.50,62.38 402.60,62.38 402.60,62.59 402.31,62.59 402.30,63.56 400.41,63.56 400.40,63.64 400.23,63.64 400.22,65.99 398.22,65.99 398.19,68.29 396.01,68.29 395.99,68.29 395.94,68.29 395.94,70.89 393.80,70.89 393.78,75.69 391.62,75.69 391.59,80.02 389.40,80.02 389.39,84.66 387.22,84.66 387.15,85.95 385.01,85.95 385.00,94.25 382.82,94.25 382.79,97.19 380.62,97.19 380.57,98.13 378.40,98.13 378.37,103.41 376.20,103.41 376.20,104.82 374.00,104.82 373.98,106.26 371.81,106.26 371.80,109.22 369.70,109.22 369.58,111.89 367.40,111.89 367.39,112.09 365.22,112.09 365.19,115.79 363.01,115.79 362.98,117.75 360.81,117.75 360.80,117.75 358.61,117.75 358.59,117.82 356.42,117.82 356.40,121.93 354.21,121.93 354.17,126.78 352.01,126.78 351.99,129.67 349.83,129.67 349.77,131.02 347.63,131.02 347.57,132.47 345.40,132.47 345.30,134.43 343.20,134.43 343.18,134.43 341.00,134.43 340.99,136.17 338.86,136.17 338.78,140.08 336.64,140.08 336.53,142.00 334.45,142.00 334.38,144.26 332.21,144.26 332.19,144.95 330.21,144.95 329.94,146.54 327.81,146.54 327.79,149.31 325.69,149.31 325.58,151.60 323.40,151.60 323.36,151.82 321.27,151.82 321.17,151.82 319.00,151.82 318.99,151.82 316.81,151.82 316.70,152.81 314.66,152.81 314.58,158.30 312.45,158.30 312.37,161.73 310.23,161.73 310.20,163.43 308.16,163.43 307.95,168.70 305.80,168.70 305.78,170.75 303.67,170.75 303.56,175.47 301.43,175.47 301.39,178.49 299.21,178.49 299.05,181.43 297.10,181.43 296.98,184.92 294.80,184.92 294.80,187.57 292.64,187.57 292.55,191.53 290.42,191.53 290.37,193.25 288.21,193.25 287.95,193.95 286.12,193.95 285.97,205.03 283.80,205.03 283.71,206.64 281.60,206.64 281.37,206.64 279.44,206.64 279.40,212.33 277.21,212.33 277.15,217.09 275.01,217.09 274.98,220.69 272.85,220.69 272.64,223.17 270.66,223.17 270.60,225.70 268.83,225.70 268.39,229.06 266.40,229.06 266.16,232.56 264.16,232.56 264.00,232.92 261.83,232.92 261.76,233.12 259.94,233.12 259.59,233.24 257.41,233.24 257.39,234.80 255.25,234.80 255.05,239.56 253.20,239.56 252.96,240.55 250.81,240.55 250.75,244.83 248.61,244.83 248.38,248.73 246.42,248.73 246.37,252.96 244.23,252.96 244.20,253.56 242.00,253.56 241.90,253.56 239.98,253.56 239.74,254.41 237.70,254.41 237.47,259.10 235.41,259.10 235.29,259.65 233.52,259.65 232.95,260.02 231.12,260.02 230.67,260.60 228.94,260.60 228.78,265.35 226.70,265.35 226.58,269.37 224.49,269.37 224.39,276.81 222.21,276.81 222.02,279.05 220.05,279.05 219.84,294.82 217.97,294.82 217.80,299.13 215.62,299.13 215.48,300.25 213.45,300.25 213.27,304.21 211.31,304.21 211.02,306.95 209.05,306.95 208.96,306.95 207.02,306.95 206.38,308.52 204.69,308.52 204.56,310.16 202.41,310.16 202.34,310.45 200.24,310.45 200.08,310.80 198.07,310.80 197.97,312.87 195.94,312.87 195.76,317.94 193.76,317.94 193.51,318.54 191.53,318.54 191.24,320.36 189.42,320.36 189.07,320.67 187.08,320.67 186.91,323.29 184.84,323.29 184.68,323.29 182.68,323.29 182.49,325.98 180.54,325.98 180.28,326.43 178.21,326.43 178.19,326.91 176.04,326.91 175.97,331.12 174.03,331.12 173.79,335.41 171.61,335.41 171.54,337.00 169.46,337.00 169.40,339.05 167.31,339.05 167.17,342.53 165.08,342.53 164.96,346.38 162.87,346.38 162.52,346.59 160.66,346.59 160.59,346.99 158.53,346.99 158.37,346.99 156.53,346.99 156.16,348.58 154.02,348.58 153.99,349.52 151.85,349.52 151.71,352.49 149.60,352.49 149.06,352.68 147.48,352.68 147.34,355.89 145.24,355.89 145.18,356.60 143.02,356.60 142.96,356.63 140.96,356.63 140.78,358.28 138.65,358.28 138.56,359.20 136.69,359.20 136.30,360.20 134.39,360.20 134.18,360.20 132.16,360.20 131.99,360.20 129.82,360.20 129.78,360.20 127.61,360.20 127.44,362.71 125.44,362.71 125.40,364.11 123.36,364.11 123.16,365.83 121.15,365.83 120.83,368.03 118.86,368.03 118.78,369.89 116.72,369.89 116.57,373.08 114.43,373.08 114.29,374.55 112.21,374.55 112.19,375.88 110.02,375.88 109.89,377.30 107.95,377.30 107.67,378.87 105.74,378.87 105.50,379.23 103.42,379.23 103.39,381.05 101.28,381.05 101.19,382.71 99.06,382.71 98.90,383.60 96.86,383.60 96.77,386.24 94.62,386.24 94.50,388.02 92.47,388.02 92.38,391.32 90.21,391.32 90.18,392.47 88.04,392.47 87.97,392.47 85.80,392.47 85.75,392.47 83.63,392.47 83.58,393.92 81.41,393.92 81.39,393.97 79.21,393.97 79.15,393.97 79.08,393.97 79.07,395.07 77.91,395.07 77.91,402.32 77.06,402.32 76.99,402.32 75.47,402.32 74.73,402.32 72.94,402.32 72.41,402.32 70.61,402.32 70.27,405.60 68.37,405.60 68.08,407.21 66.09,407.21 65.71,409.44 63.97,409.44 63.48,411.80 61.61,411.80 61.46,420.45 59.43,420.45 58.94,423.15 57.41,423.15 57.19,424.17 55.04,424.17 54.82,426.17 52.87,426.17 52.72,429.04 50.75,429.04 50.24,429.04 48.42,429.04 48.29,429.18 46.22,429.18 46.15,431.06 44.04,431.06 43.98,432.46 41.98,432.46 41.61,434.16 39.71,434.16 39.55,434.43 37.55,434.43 37.07,436.00 35.32,436.00 35.09,439.17 33.02,439.17 32.99,439.64 30.89,439.64 30.67,439.93 28.65,439.93 28.58,440.00 26.65,440.00 26.18,440.00 24.50,440.00 24.03,440.00 23.24,440.00 23.10,440.00 22.60,440.00 22.57,440.00 22.56,440.00"/></g>
<path class="ideal" d="M0.00,440.00 L440.00,0.00" stroke="#5f6b78" stroke-width="1.25" stroke-dasharray="6 4"/>
<g fill="none" stroke="#14508c" stroke-linecap="round" stroke-linejoin="round">
<polyline class="curve" points="22.56,440.00 22.66,440.00 22.69,421.67 28.11,421.67 28.20,420.87 30.38,420.87 30.58,413.33 33.09,413.33 33.15,403.33 33.97,403.33 33.98,402.35 50.75,402.35 51.18,388.24 52.46,388.24 52.46,383.23 58.60,383.23 58.74,363.64 89.40,363.64 89.40,342.22 91.06,342.22 91.09,335.65 106.77,335.65 106.77,331.51 112.51,331.51 112.56,330.00 114.14,330.00 114.14,321.47 135.84,321.47 135.92,311.90 144.20,311.90 144.21,310.59 145.62,310.59 145.98,300.43 163.67,300.43 163.75,269.77 190.76,269.77 190.96,261.25 193.81,261.25 194.15,259.76 209.27,259.76 209.40,223.19 215.37,223.19 215.48,220.00 215.63,220.00 216.01,202.35 244.57,202.35 244.58,185.26 264.00,185.26 264.16,160.00 270.43,160.00 270.44,153.04 284.48,153.04 284.50,131.80 296.48,131.80 296.55,115.22 325.21,115.22 325.21,109.01 333.25,109.01 333.25,98.69 343.92,98.69 343.92,94.12 349.50,94.12 349.51,91.67 350.03,91.67 350.06,85.11 363.53,85.11 363.58,78.91 367.86,78.91 367.87,74.26 376.48,74.26 376.51,67.69 376.71,67.69 376.76,67.38 381.87,67.38 381.90,50.07 388.15,50.07 388.15,46.61 397.10,46.61 397.12,44.98 402.25,44.98 402.25,37.97 403.92,37.97 403.93,28.14 415.54,28.14 415.55,25.25 418.55,25.25 418.55,23.91 419.25,23.91 419.25,12.72 420.51,12.72 420.52,6.72 421.36,6.72 421.37,0.00 421.79,0.00" stroke-width="1.25" clip-path="url(#frame)"/>
<g stroke-width="5.00"><path class="pool" d="M22.56,440.00 22.66,440.00"><title>Predicted 5.13% to 5.15%, recalled 0% (0 of 6)</title></path>
<path class="pool" d="M22.69,421.67 28.11,421.67"><title>Predicted 5.16% to 6.39%, recalled 4.17% (2 of 48)</title></path>
<path class="pool" d="M28.20,420.87 30.38,420.87"><title>Predicted 6.41% to 6.91%, recalled 4.35% (1 of 23)</title></path>
<path class="pool" d="M30.58,413.33 33.09,413.33"><title>Predicted 6.95% to 7.52%, recalled 6.06% (2 of 33)</title></path>
<path class="pool" d="M33.15,403.33 33.97,403.33"><title>Predicted 7.53% to 7.72%, recalled 8.33% (1 of 12)</title></path>
<path class="pool" d="M33.98,402.35 50.75,402.35"><title>Predicted 7.72% to 11.53%, recalled 8.56% (16 of 187)</title></path>
<path class="pool" d="M51.18,388.24 52.46,388.24"><title>Predicted 11.63% to 11.92%, recalled 11.76% (2 of 17)</title></path>
<path class="pool" d="M52.46,383.23 58.60,383.23"><title>Predicted 11.92% to 13.32%, recalled 12.9% (8 of 62)</title></path>
<path class="pool" d="M58.74,363.64 89.40,363.64"><title>Predicted 13.35% to 20.32%, recalled 17.36% (84 of 484)</title></path>
<path class="pool" d="M89.40,342.22 91.06,342.22"><title>Predicted 20.32% to 20.69%, recalled 22.22% (6 of 27)</title></path>
<path class="pool" d="M91.09,335.65 106.77,335.65"><title>Predicted 20.7% to 24.27%, recalled 23.72% (60 of 253)</title></path>
<path class="pool" d="M106.77,331.51 112.51,331.51"><title>Predicted 24.27% to 25.57%, recalled 24.66% (18 of 73)</title></path>
<path class="pool" d="M112.56,330.00 114.14,330.00"><title>Predicted 25.58% to 25.94%, recalled 25% (4 of 16)</title></path>
<path class="pool" d="M114.14,321.47 135.84,321.47"><title>Predicted 25.94% to 30.87%, recalled 26.94% (66 of 245)</title></path>
<path class="pool" d="M135.92,311.90 144.20,311.90"><title>Predicted 30.89% to 32.77%, recalled 29.11% (23 of 79)</title></path>
<path class="pool" d="M144.21,310.59 145.62,310.59"><title>Predicted 32.78% to 33.1%, recalled 29.41% (5 of 17)</title></path>
<path class="pool" d="M145.98,300.43 163.67,300.43"><title>Predicted 33.18% to 37.2%, recalled 31.72% (59 of 186)</title></path>
<path class="pool" d="M163.75,269.77 190.76,269.77"><title>Predicted 37.22% to 43.35%, recalled 38.69% (118 of 305)</title></path>
<path class="pool" d="M190.96,261.25 193.81,261.25"><title>Predicted 43.4% to 44.05%, recalled 40.63% (13 of 32)</title></path>
<path class="pool" d="M194.15,259.76 209.27,259.76"><title>Predicted 44.13% to 47.56%, recalled 40.96% (68 of 166)</title></path>
<path class="pool" d="M209.40,223.19 215.37,223.19"><title>Predicted 47.59% to 48.95%, recalled 49.28% (34 of 69)</title></path>
<path class="pool" d="M215.48,220.00 215.63,220.00"><title>Predicted 48.97% to 49.01%, recalled 50% (2 of 4)</title></path>
<path class="pool" d="M216.01,202.35 244.57,202.35"><title>Predicted 49.09% to 55.58%, recalled 54.01% (175 of 324)</title></path>
<path class="pool" d="M244.58,185.26 264.00,185.26"><title>Predicted 55.59% to 60%, recalled 57.89% (154 of 266)</title></path>
<path class="pool" d="M264.16,160.00 270.43,160.00"><title>Predicted 60.04% to 61.46%, recalled 63.64% (70 of 110)</title></path>
<path class="pool" d="M270.44,153.04 284.48,153.04"><title>Predicted 61.46% to 64.65%, recalled 65.22% (150 of 230)</title></path>
<path class="pool" d="M284.50,131.80 296.48,131.80"><title>Predicted 64.66% to 67.38%, recalled 70.05% (152 of 217)</title></path>
<path class="pool" d="M296.55,115.22 325.21,115.22"><title>Predicted 67.4% to 73.91%, recalled 73.81% (451 of 611)</title></path>
<path class="pool" d="M325.21,109.01 333.25,109.01"><title>Predicted 73.91% to 75.74%, recalled 75.23% (167 of 222)</title></path>
<path class="pool" d="M333.25,98.69 343.92,98.69"><title>Predicted 75.74% to 78.16%, recalled 77.57% (249 of 321)</title></path>
<path class="pool" d="M343.92,94.12 349.50,94.12"><title>Predicted 78.16% to 79.43%, recalled 78.61% (147 of 187)</title></path>
<path class="pool" d="M349.51,91.67 350.03,91.67"><title>Predicted 79.43% to 79.55%, recalled 79.17% (19 of 24)</title></path>
<path class="pool" d="M350.06,85.11 363.53,85.11"><title>Predicted 79.56% to 82.62%, recalled 80.66% (417 of 517)</title></path>
<path class="pool" d="M363.58,78.91 367.86,78.91"><title>Predicted 82.63% to 83.6%, recalled 82.07% (151 of 184)</title></path>
<path class="pool" d="M367.87,74.26 376.48,74.26"><title>Predicted 83.61% to 85.56%, recalled 83.12% (330 of 397)</title></path>
<path class="pool" d="M376.51,67.69 376.71,67.69"><title>Predicted 85.57% to 85.62%, recalled 84.62% (11 of 13)</title></path>
<path class="pool" d="M376.76,67.38 381.87,67.38"><title>Predicted 85.63% to 86.79%, recalled 84.69% (271 of 320)</title></path>
<path class="pool" d="M381.90,50.07 388.15,50.07"><title>Predicted 86.8% to 88.22%, recalled 88.62% (366 of 413)</title></path>
<path class="pool" d="M388.15,46.61 397.10,46.61"><title>Predicted 88.22% to 90.25%, recalled 89.41% (692 of 774)</title></path>
<path class="pool" d="M397.12,44.98 402.25,44.98"><title>Predicted 90.25% to 91.42%, recalled 89.78% (483 of 538)</title></path>
<path class="pool" d="M402.25,37.97 403.92,37.97"><title>Predicted 91.42% to 91.8%, recalled 91.37% (180 of 197)</title></path>
<path class="pool" d="M403.93,28.14 415.54,28.14"><title>Predicted 91.8% to 94.44%, recalled 93.6% (1,478 of 1,579)</title></path>
<path class="pool" d="M415.55,25.25 418.55,25.25"><title>Predicted 94.44% to 95.12%, recalled 94.26% (345 of 366)</title></path>
<path class="pool" d="M418.55,23.91 419.25,23.91"><title>Predicted 95.12% to 95.28%, recalled 94.57% (87 of 92)</title></path>
<path class="pool" d="M419.25,12.72 420.51,12.72"><title>Predicted 95.28% to 95.57%, recalled 97.11% (168 of 173)</title></path>
<path class="pool" d="M420.52,6.72 421.36,6.72"><title>Predicted 95.57% to 95.76%, recalled 98.47% (129 of 131)</title></path>
<path class="pool" d="M421.37,0.00 421.79,0.00"><title>Predicted 95.77% to 95.86%, recalled 100% (72 of 72)</title></path>
</g>
</g>
<g transform="translate(0 558)">
<g class="bar" transform="translate(0.50 0)"><title>Predicted 0% to under 2%: 0 answers, 0 in overconfident ranges</title>
<rect y="-50" width="7.80" height="50" fill-opacity="0"/>
<rect y="0.00" width="7.80" height="0.00" fill="#8793a1"/>
<rect y="0.00" width="7.80" height="0.00" fill="#c2381f"/></g>
<g class="bar" transform="translate(9.30 0)"><title>Predicted 2% to under 4%: 0 answers, 0 in overconfident ranges</title>
<rect y="-50" width="7.80" height="50" fill-opacity="0"/>
<rect y="0.00" width="7.80" height="0.00" fill="#8793a1"/>
<rect y="0.00" width="7.80" height="0.00" fill="#c2381f"/></g>
<g class="bar" transform="translate(18.10 0)"><title>Predicted 4% to under 6%: 37 answers, 0 in overconfident ranges</title>
<rect y="-50" width="7.80" height="50" fill-opacity="0"/>
<rect y="-1.53" width="7.80" height="1.53" fill="#8793a1"/>
<rect y="0.00" width="7.80" height="0.00" fill="#c2381f"/></g>
<g class="bar" transform="translate(26.90 0)"><title>Predicted 6% to under 8%: 103 answers, 0 in overconfident ranges</title>
<rect y="-50" width="7.80" height="50" fill-opacity="0"/>
<rect y="-4.26" width="7.80" height="4.26" fill="#8793a1"/>
<rect y="0.00" width="7.80" height="0.00" fill="#c2381f"/></g>
<g class="bar" transform="translate(35.70 0)"><title>Predicted 8% to under 10%: 82 answers, 0 in overconfident ranges</title>
<rect y="-50" width="7.80" height="50" fill-opacity="0"/>
<rect y="-3.39" width="7.80" height="3.39" fill="#8793a1"/>
<rect y="0.00" width="7.80" height="0.00" fill="#c2381f"/></g>
<g class="bar" transform="translate(44.50 0)"><title>Predicted 10% to under 12%: 109 answers, 0 in overconfident ranges</title>
<rect y="-50" width="7.80" height="50" fill-opacity="0"/>
<rect y="-4.51" width="7.80" height="4.51" fill="#8793a1"/>
<rect y="0.00" width="7.80" height="0.00" fill="#c2381f"/></g>
<g class="bar" transform="translate(53.30 0)"><title>Predicted 12% to under 14%: 82 answers, 0 in overconfident ranges</title>
<rect y="-50" width="7.80" height="50" fill-opacity="0"/>
<rect y="-3.39" width="7.80" height="3.39" fill="#8793a1"/>
<rect y="0.00" width="7.80" height="0.00" fill="#c2381f"/></g>
<g class="bar" transform="translate(62.10 0)"><title>Predicted 14% to under 16%: 67 answers, 0 in overconfident ranges</title>
<rect y="-50" width="7.80" height="50" fill-opacity="0"/>
<rect y="-2.77" width="7.80" height="2.77" fill="#8793a1"/>
<rect y="0.00" width="7.80" height="0.00" fill="#c2381f"/></g>
<g class="bar" transform="translate(70.90 0)"><title>Predicted 16% to under 18%: 169 answers, 0 in overconfident ranges</title>
<rect y="-50" width="7.80" height="50" fill-opacity="0"/>
<rect y="-6.99" width="7.80" height="6.99" fill="#8793a1"/>
<rect y="0.00" width="7.80" height="0.00" fill="#c2381f"/></g>
<g class="bar" transform="translate(79.70 0)"><title>Predicted 18% to under 20%: 202 answers, 0 in overconfident ranges</title>
<rect y="-50" width="7.80" height="50" fill-opacity="0"/>
<rect y="-8.35" width="7.80" height="8.35" fill="#8793a1"/>
<rect y="0.00" width="7.80" height="0.00" fill="#c2381f"/></g>
<g class="bar" transform="translate(88.50 0)"><title>Predicted 20% to under 22%: 150 answers, 0 in overconfident ranges</title>
<rect y="-50" width="7.80" height="50" fill-opacity="0"/>
<rect y="-6.20" width="7.80" height="6.20" fill="#8793a1"/>
<rect y="0.00" width="7.80" height="0.00" fill="#c2381f"/></g>
<g class="bar" transform="translate(97.30 0)"><title>Predicted 22% to under 24%: 127 answers, 0 in overconfident ranges</title>
<rect y="-50" width="7.80" height="50" fill-opacity="0"/>
<rect y="-5.25" width="7.80" height="5.25" fill="#8793a1"/>
<rect y="0.00" width="7.80" height="0.00" fill="#c2381f"/></g>
<g class="bar" transform="translate(106.10 0)"><title>Predicted 24% to under 26%: 115 answers, 0 in overconfident ranges</title>
<rect y="-50" width="7.80" height="50" fill-opacity="0"/>
<rect y="-4.76" width="7.80" height="4.76" fill="#8793a1"/>
<rect y="0.00" width="7.80" height="0.00" fill="#c2381f"/></g>
<g class="bar" transform="translate(114.90 0)"><title>Predicted 26% to under 28%: 110 answers, 0 in overconfident ranges</title>
<rect y="-50" width="7.80" height="50" fill-opacity="0"/>
<rect y="-4.55" width="7.80" height="4.55" fill="#8793a1"/>
<rect y="0.00" width="7.80" height="0.00" fill="#c2381f"/></g>
<g class="bar" transform="translate(123.70 0)"><title>Predicted 28% to under 30%: 95 answers, 0 in overconfident ranges</title>
<rect y="-50" width="7.80" height="50" fill-opacity="0"/>
<rect y="-3.93" width="7.80" height="3.93" fill="#8793a1"/>
<rect y="0.00" width="7.80" height="0.00" fill="#c2381f"/></g>
<g class="bar" transform="translate(132.50 0)"><title>Predicted 30% to under 32%: 89 answers, 0 in overconfident ranges</title>
<rect y="-50" width="7.80" height="50" fill-opacity="0"/>
<rect y="-3.68" width="7.80" height="3.68" fill="#8793a1"/>
<rect y="0.00" width="7.80" height="0.00" fill="#c2381f"/></g>
<g class="bar" transform="translate(141.30 0)"><title>Predicted 32% to under 34%: 79 answers, 0 in overconfident ranges</title>
<rect y="-50" width="7.80" height="50" fill-opacity="0"/>
<rect y="-3.27" width="7.80" height="3.27" fill="#8793a1"/>
<rect y="0.00" width="7.80" height="0.00" fill="#c2381f"/></g>
<g class="bar" transform="translate(150.10 0)"><title>Predicted 34% to under 36%: 103 answers, 0 in overconfident ranges</title>
<rect y="-50" width="7.80" height="50" fill-opacity="0"/>
<rect y="-4.26" width="7.80" height="4.26" fill="#8793a1"/>
<rect y="0.00" width="7.80" height="0.00" fill="#c2381f"/></g>
<g class="bar" transform="translate(158.90 0)"><title>Predicted 36% to under 38%: 83 answers, 0 in overconfident ranges</title>
<rect y="-50" width="7.80" height="50" fill-opacity="0"/>
<rect y="-3.43" width="7.80" height="3.43" fill="#8793a1"/>
<rect y="0.00" width="7.80" height="0.00" fill="#c2381f"/></g>
<g class="bar" transform="translate(167.70 0)"><title>Predicted 38% to under 40%: 100 answers, 0 in overconfident ranges</title>
<rect y="-50" width="7.80" height="50" fill-opacity="0"/>
<rect y="-4.14" width="7.80" height="4.14" fill="#8793a1"/>
<rect y="0.00" width="7.80" height="0.00" fill="#c2381f"/></g>
<g class="bar" transform="translate(176.50 0)"><title>Predicted 40% to under 42%: 87 answers, 0 in overconfident ranges</title>
<rect y="-50" width="7.80" height="50" fill-opacity="0"/>
<rect y="-3.60" width="7.80" height="3.60" fill="#8793a1"/>
<rect y="0.00" width="7.80" height="0.00" fill="#c2381f"/></g>
<g class="bar" transform="translate(185.30 0)"><title>Predicted 42% to under 44%: 114 answers, 0 in overconfident ranges</title>
<rect y="-50" width="7.80" height="50" fill-opacity="0"/>
<rect y="-4.71" width="7.80" height="4.71" fill="#8793a1"/>
<rect y="0.00" width="7.80" height="0.00" fill="#c2381f"/></g>
<g class="bar" transform="translate(194.10 0)"><title>Predicted 44% to under 46%: 87 answers, 0 in overconfident ranges</title>
<rect y="-50" width="7.80" height="50" fill-opacity="0"/>
<rect y="-3.60" width="7.80" height="3.60" fill="#8793a1"/>
<rect y="0.00" width="7.80" height="0.00" fill="#c2381f"/></g>
<g class="bar" transform="translate(202.90 0)"><title>Predicted 46% to under 48%: 95 answers, 0 in overconfident ranges</title>
<rect y="-50" width="7.80" height="50" fill-opacity="0"/>
<rect y="-3.93" width="7.80" height="3.93" fill="#8793a1"/>
<rect y="0.00" width="7.80" height="0.00" fill="#c2381f"/></g>
<g class="bar" transform="translate(211.70 0)"><title>Predicted 48% to under 50%: 110 answers, 0 in overconfident ranges</title>
<rect y="-50" width="7.80" height="50" fill-opacity="0"/>
<rect y="-4.55" width="7.80" height="4.55" fill="#8793a1"/>
<rect y="0.00" width="7.80" height="0.00" fill="#c2381f"/></g>
<g class="bar" transform="translate(220.50 0)"><title>Predicted 50% to under 52%: 102 answers, 0 in overconfident ranges</title>
<rect y="-50" width="7.80" height="50" fill-opacity="0"/>
<rect y="-4.22" width="7.80" height="4.22" fill="#8793a1"/>
<rect y="0.00" width="7.80" height="0.00" fill="#c2381f"/></g>
<g class="bar" transform="translate(229.30 0)"><title>Predicted 52% to under 54%: 91 answers, 0 in overconfident ranges</title>
<rect y="-50" width="7.80" height="50" fill-opacity="0"/>
<rect y="-3.76" width="7.80" height="3.76" fill="#8793a1"/>
<rect y="0.00" width="7.80" height="0.00" fill="#c2381f"/></g>
<g class="bar" transform="translate(238.10 0)"><title>Predicted 54% to under 56%: 104 answers, 0 in overconfident ranges</title>
<rect y="-50" width="7.80" height="50" fill-opacity="0"/>
<rect y="-4.30" width="7.80" height="4.30" fill="#8793a1"/>
<rect y="0.00" width="7.80" height="0.00" fill="#c2381f"/></g>
<g class="bar" transform="translate(246.90 0)"><title>Predicted 56% to under 58%: 122 answers, 0 in overconfident ranges</title>
<rect y="-50" width="7.80" height="50" fill-opacity="0"/>
<rect y="-5.05" width="7.80" height="5.05" fill="#8793a1"/>
<rect y="0.00" width="7.80" height="0.00" fill="#c2381f"/></g>
<g class="bar" transform="translate(255.70 0)"><title>Predicted 58% to under 60%: 120 answers, 0 in overconfident ranges</title>
<rect y="-50" width="7.80" height="50" fill-opacity="0"/>
<rect y="-4.96" width="7.80" height="4.96" fill="#8793a1"/>
<rect y="0.00" width="7.80" height="0.00" fill="#c2381f"/></g>
<g class="bar" transform="translate(264.50 0)"><title>Predicted 60% to under 62%: 144 answers, 0 in overconfident ranges</title>
<rect y="-50" width="7.80" height="50" fill-opacity="0"/>
<rect y="-5.96" width="7.80" height="5.96" fill="#8793a1"/>
<rect y="0.00" width="7.80" height="0.00" fill="#c2381f"/></g>
<g class="bar" transform="translate(273.30 0)"><title>Predicted 62% to under 64%: 138 answers, 0 in overconfident ranges</title>
<rect y="-50" width="7.80" height="50" fill-opacity="0"/>
<rect y="-5.71" width="7.80" height="5.71" fill="#8793a1"/>
<rect y="0.00" width="7.80" height="0.00" fill="#c2381f"/></g>
<g class="bar" transform="translate(282.10 0)"><title>Predicted 64% to under 66%: 154 answers, 0 in overconfident ranges</title>
<rect y="-50" width="7.80" height="50" fill-opacity="0"/>
<rect y="-6.37" width="7.80" height="6.37" fill="#8793a1"/>
<rect y="0.00" width="7.80" height="0.00" fill="#c2381f"/></g>
<g class="bar" transform="translate(290.90 0)"><title>Predicted 66% to under 68%: 169 answers, 0 in overconfident ranges</title>
<rect y="-50" width="7.80" height="50" fill-opacity="0"/>
<rect y="-6.99" width="7.80" height="6.99" fill="#8793a1"/>
<rect y="0.00" width="7.80" height="0.00" fill="#c2381f"/></g>
<g class="bar" transform="translate(299.70 0)"><title>Predicted 68% to under 70%: 161 answers, 0 in overconfident ranges</title>
<rect y="-50" width="7.80" height="50" fill-opacity="0"/>
<rect y="-6.66" width="7.80" height="6.66" fill="#8793a1"/>
<rect y="0.00" width="7.80" height="0.00" fill="#c2381f"/></g>
<g class="bar" transform="translate(308.50 0)"><title>Predicted 70% to under 72%: 189 answers, 0 in overconfident ranges</title>
<rect y="-50" width="7.80" height="50" fill-opacity="0"/>
<rect y="-7.82" width="7.80" height="7.82" fill="#8793a1"/>
<rect y="0.00" width="7.80" height="0.00" fill="#c2381f"/></g>
<g class="bar" transform="translate(317.30 0)"><title>Predicted 72% to under 74%: 225 answers, 0 in overconfident ranges</title>
<rect y="-50" width="7.80" height="50" fill-opacity="0"/>
<rect y="-9.31" width="7.80" height="9.31" fill="#8793a1"/>
<rect y="0.00" width="7.80" height="0.00" fill="#c2381f"/></g>
<g class="bar" transform="translate(326.10 0)"><title>Predicted 74% to under 76%: 234 answers, 0 in overconfident ranges</title>
<rect y="-50" width="7.80" height="50" fill-opacity="0"/>
<rect y="-9.68" width="7.80" height="9.68" fill="#8793a1"/>
<rect y="0.00" width="7.80" height="0.00" fill="#c2381f"/></g>
<g class="bar" transform="translate(334.90 0)"><title>Predicted 76% to under 78%: 266 answers, 0 in overconfident ranges</title>
<rect y="-50" width="7.80" height="50" fill-opacity="0"/>
<rect y="-11.00" width="7.80" height="11.00" fill="#8793a1"/>
<rect y="0.00" width="7.80" height="0.00" fill="#c2381f"/></g>
<g class="bar" transform="translate(343.70 0)"><title>Predicted 78% to under 80%: 311 answers, 0 in overconfident ranges</title>
<rect y="-50" width="7.80" height="50" fill-opacity="0"/>
<rect y="-12.86" width="7.80" height="12.86" fill="#8793a1"/>
<rect y="0.00" width="7.80" height="0.00" fill="#c2381f"/></g>
<g class="bar" transform="translate(352.50 0)"><title>Predicted 80% to under 82%: 327 answers, 0 in overconfident ranges</title>
<rect y="-50" width="7.80" height="50" fill-opacity="0"/>
<rect y="-13.52" width="7.80" height="13.52" fill="#8793a1"/>
<rect y="0.00" width="7.80" height="0.00" fill="#c2381f"/></g>
<g class="bar" transform="translate(361.30 0)"><title>Predicted 82% to under 84%: 381 answers, 0 in overconfident ranges</title>
<rect y="-50" width="7.80" height="50" fill-opacity="0"/>
<rect y="-15.76" width="7.80" height="15.76" fill="#8793a1"/>
<rect y="0.00" width="7.80" height="0.00" fill="#c2381f"/></g>
<g class="bar" transform="translate(370.10 0)"><title>Predicted 84% to under 86%: 462 answers, 0 in overconfident ranges</title>
<rect y="-50" width="7.80" height="50" fill-opacity="0"/>
<rect y="-19.11" width="7.80" height="19.11" fill="#8793a1"/>
<rect y="0.00" width="7.80" height="0.00" fill="#c2381f"/></g>
<g class="bar" transform="translate(378.90 0)"><title>Predicted 86% to under 88%: 534 answers, 0 in overconfident ranges</title>
<rect y="-50" width="7.80" height="50" fill-opacity="0"/>
<rect y="-22.08" width="7.80" height="22.08" fill="#8793a1"/>
<rect y="0.00" width="7.80" height="0.00" fill="#c2381f"/></g>
<g class="bar" transform="translate(387.70 0)"><title>Predicted 88% to under 90%: 737 answers, 0 in overconfident ranges</title>
<rect y="-50" width="7.80" height="50" fill-opacity="0"/>
<rect y="-30.48" width="7.80" height="30.48" fill="#8793a1"/>
<rect y="0.00" width="7.80" height="0.00" fill="#c2381f"/></g>
<g class="bar" transform="translate(396.50 0)"><title>Predicted 90% to under 92%: 941 answers, 0 in overconfident ranges</title>
<rect y="-50" width="7.80" height="50" fill-opacity="0"/>
<rect y="-38.92" width="7.80" height="38.92" fill="#8793a1"/>
<rect y="0.00" width="7.80" height="0.00" fill="#c2381f"/></g>
<g class="bar" transform="translate(405.30 0)"><title>Predicted 92% to under 94%: 1,209 answers, 0 in overconfident ranges</title>
<rect y="-50" width="7.80" height="50" fill-opacity="0"/>
<rect y="-50.00" width="7.80" height="50.00" fill="#8793a1"/>
<rect y="0.00" width="7.80" height="0.00" fill="#c2381f"/></g>
<g class="bar" transform="translate(414.10 0)"><title>Predicted 94% to under 96%: 1,106 answers, 0 in overconfident ranges</title>
<rect y="-50" width="7.80" height="50" fill-opacity="0"/>
<rect y="-45.74" width="7.80" height="45.74" fill="#8793a1"/>
<rect y="0.00" width="7.80" height="0.00" fill="#c2381f"/></g>
<g class="bar" transform="translate(422.90 0)"><title>Predicted 96% to under 98%: 0 answers, 0 in overconfident ranges</title>
<rect y="-50" width="7.80" height="50" fill-opacity="0"/>
<rect y="0.00" width="7.80" height="0.00" fill="#8793a1"/>
<rect y="0.00" width="7.80" height="0.00" fill="#c2381f"/></g>
<g class="bar" transform="translate(431.70 0)"><title>Predicted 98% to 100%: 0 answers, 0 in overconfident ranges</title>
<rect y="-50" width="7.80" height="50" fill-opacity="0"/>
<rect y="0.00" width="7.80" height="0.00" fill="#8793a1"/>
<rect y="0.00" width="7.80" height="0.00" fill="#c2381f"/></g>

<path d="M0,0.5 H440" stroke="#e3e7eb"/>
<text class="tallest" x="413.60" y="-55" text-anchor="end" font-size="12">1,209 answers</text>
</g>
<g><text class="caption" y="582" font-weight="normal" fill="#1f2933">10,622 of 10,622 answers in view</text></g>
<g><text class="caption" y="612" font-weight="bold" fill="#1f2933">All answers together</text></g>
<g><text class="caption" y="632" font-weight="normal" fill="#1f2933">Mean prediction 70.55%, recall 70.66%</text></g>
<g><text class="caption" y="652" font-weight="normal" fill="#1f2933">Shortfall -11.9, give or take 76.6 for luck</text></g>
</g>
<g class="long" transform="translate(620 204)">
<text y="-54" font-size="18" font-weight="bold">Long gaps: 7 days or more</text>
<text y="-33" fill="#5f6b78">9,378 answers in 40 pools</text>
<rect width="440" height="440" fill="none" stroke="#e3e7eb"/>
<g font-size="12" fill="#5f6b78"><path d="M0.00,0 V440" stroke="#e3e7eb"/>
<text class="across" x="0.00" y="458" text-anchor="middle">0%</text>
<path d="M88.00,0 V440" stroke="#e3e7eb"/>
<text class="across" x="88.00" y="458" text-anchor="middle">20%</text>
<path d="M176.00,0 V440" stroke="#e3e7eb"/>
<text class="across" x="176.00" y="458" text-anchor="middle">40%</text>
<path d="M264.00,0 V440" stroke="#e3e7eb"/>
<text class="across" x="264.00" y="458" text-anchor="middle">60%</text>
<path d="M352.00,0 V440" stroke="#e3e7eb"/>
<text class="across" x="352.00" y="458" text-anchor="middle">80%</text>
<path d="M440.00,0 V440" stroke="#e3e7eb"/>
<text class="across" x="440.00" y="458" text-anchor="middle">100%</text>
<path d="M0,440.00 H440" stroke="#e3e7eb"/>
<text class="up" x="-8" y="444.00" text-anchor="end">0%</text>
<path d="M0,352.00 H440" stroke="#e3e7eb"/>
<text class="up" x="-8" y="356.00" text-anchor="end">20%</text>
<path d="M0,264.00 H440" stroke="#e3e7eb"/>
<text class="up" x="-8" y="268.00" text-anchor="end">40%</text>
<path d="M0,176.00 H440" stroke="#e3e7eb"/>
<text class="up" x="-8" y="180.00" text-anchor="end">60%</text>
<path d="M0,88.00 H440" stroke="#e3e7eb"/>
<text class="up" x="-8" y="92.00" text-anchor="end">80%</text>
<path d="M0,0.00 H440" stroke="#e3e7eb"/>
<text class="up" x="-8" y="4.00" text-anchor="end">100%</text>
</g>
<text x="220" y="480" text-anchor="middle">Predicted chance of remembering</text>
<text transform="translate(-48 220) rotate(-90)" text-anchor="middle">Actually recalled</text>
<text y="-14" fill="#c2381f">Overconfident at 71.02% to 92.29%</text>
<g class="overconfident" fill="#c2381f"><title>Overconfident at 71.02% to 92.29%: 4,969 answers, shortfall 767.5</title>
<g opacity="0.1"><rect x="312.47" y="0.00" width="93.62" height="440.00"/></g>
<g opacity="0.4" clip-path="url(#frame)"><polygon points="312.47,132.33 314.48,132.33 314.60,128.34 316.77,128.34 316.83,127.08 318.99,127.08 319.01,127.08 321.12,127.08 321.27,127.08 323.31,127.08 323.40,126.80 325.58,126.80 325.60,126.50 327.79,126.50 327.82,126.28 329.98,126.28 330.08,125.88 332.19,125.88 332.22,125.66 334.27,125.66 334.40,124.89 336.54,124.89 336.62,123.45 338.80,123.45 338.84,122.66 340.98,122.66 341.00,122.47 343.13,122.47 343.31,121.13 345.39,121.13 345.41,118.93 347.59,118.93 347.69,118.93 349.79,118.93 349.90,118.93 351.98,118.93 352.08,118.93 354.15,118.93 354.22,118.00 356.38,118.00 356.41,116.58 358.58,116.58 358.69,116.57 360.78,116.57 360.82,115.83 363.00,115.83 363.01,115.18 365.20,115.18 365.20,112.71 367.37,112.71 367.42,110.17 369.60,110.17 369.61,109.29 371.76,109.29 371.80,108.97 373.99,108.97 374.01,108.38 376.19,108.38 376.21,106.81 378.38,106.81 378.41,105.09 380.58,105.09 380.62,103.68 382.76,103.68 382.80,102.90 385.00,102.90 385.04,101.05 387.19,101.05 387.20,101.05 389.38,101.05 389.41,100.99 391.56,100.99 391.57,100.99 391.60,100.99 391.60,100.99 393.79,100.99 393.83,98.02 395.57,98.02 395.57,96.78 395.98,96.78 396.01,93.73 398.12,93.73 398.14,93.45 398.20,93.45 398.21,89.80 399.97,89.80 399.97,89.80 400.40,89.80 400.40,88.21 401.91,88.21 401.91,84.48 402.60,84.48 402.60,73.70 404.07,73.70 404.07,72.47 404.79,72.47 404.81,41.72 406.10,41.72 406.10,33.90 312.47,127.53"/></g>
</g>
<g class="band" fill="#7fb2e0" opacity="0.55" clip-path="url(#frame)"><polygon points="14.98,402.00 15.01,402.00 15.03,401.34 15.19,401.34 15.19,401.26 15.39,401.26 15.46,397.31 16.21,397.31 16.22,391.80 17.60,391.80 17.60,387.69 19.73,387.69 19.84,382.40 22.00,382.40 22.06,378.32 24.20,378.32 24.20,375.08 26.39,375.08 26.46,371.60 28.54,371.60 28.61,370.82 30.79,370.82 30.82,368.32 32.98,368.32 33.07,367.22 35.08,367.22 35.25,362.59 37.37,362.59 37.46,358.75 39.50,358.75 39.62,352.94 41.78,352.94 41.80,347.94 43.89,347.94 44.04,347.21 46.08,347.21 46.26,340.68 48.38,340.68 48.44,334.69 50.60,334.69 50.66,334.69 52.59,334.69 52.83,332.95 54.97,332.95 55.05,326.98 57.08,326.98 57.23,326.85 59.29,326.85 59.41,325.77 61.59,325.77 61.64,324.77 63.58,324.77 63.82,322.71 65.94,322.71 66.08,320.20 67.95,320.20 68.23,316.73 70.14,316.73 70.44,315.39 72.29,315.39 72.66,315.39 74.76,315.39 74.83,315.39 76.95,315.39 77.07,315.39 79.16,315.39 79.23,312.62 81.23,312.62 81.41,310.88 83.50,310.88 83.79,309.57 85.76,309.57 86.03,308.37 87.98,308.37 88.17,308.23 90.20,308.23 90.47,303.51 92.37,303.51 92.56,300.72 94.56,300.72 94.65,298.86 96.78,298.86 96.85,298.86 98.84,298.86 99.01,298.86 101.07,298.86 101.28,298.86 103.36,298.86 103.49,295.55 105.54,295.55 105.64,292.83 107.75,292.83 107.87,292.83 109.86,292.83 110.04,286.46 112.09,286.46 112.28,284.43 114.28,284.43 114.52,284.43 116.58,284.43 116.78,284.43 118.79,284.43 118.92,283.42 120.98,283.42 121.11,276.60 123.14,276.60 123.46,269.98 125.34,269.98 125.47,262.20 127.41,262.20 127.68,257.51 129.79,257.51 129.99,255.33 131.88,255.33 132.04,251.84 134.08,251.84 134.21,250.09 136.34,250.09 136.50,247.99 138.57,247.99 138.72,236.44 140.69,236.44 140.81,232.70 142.98,232.70 143.06,230.82 145.11,230.82 145.21,226.54 147.37,226.54 147.56,225.60 149.57,225.60 149.76,221.34 151.73,221.34 151.83,221.34 153.92,221.34 154.04,221.34 155.96,221.34 156.32,221.34 158.22,221.34 158.45,221.33 160.60,221.33 160.79,217.92 162.49,217.92 162.81,216.61 164.95,216.61 165.23,213.55 167.19,213.55 167.21,212.74 169.24,212.74 169.56,211.61 171.60,211.61 171.68,210.87 173.75,210.87 173.88,209.57 175.99,209.57 176.00,207.92 178.19,207.92 178.31,207.33 180.33,207.33 180.53,205.86 182.35,205.86 182.66,205.19 184.76,205.19 184.88,201.54 186.82,201.54 187.01,198.86 189.19,198.86 189.23,197.88 191.33,197.88 191.43,195.24 193.36,195.24 193.67,193.53 195.80,193.53 195.80,189.69 197.40,189.69 197.49,189.05 197.98,189.05 198.27,189.01 199.99,189.01 200.34,187.71 202.28,187.71 202.64,183.68 204.56,183.68 204.65,181.05 206.79,181.05 206.84,179.02 208.97,179.02 209.06,176.69 211.14,176.69 211.27,176.21 213.35,176.21 213.43,176.19 215.55,176.19 215.74,175.17 217.76,175.17 217.94,171.68 219.98,171.68 220.00,171.68 221.99,171.68 222.37,170.69 224.33,170.69 224.70,168.22 226.58,168.22 226.72,166.38 228.76,166.38 228.83,162.15 230.99,162.15 231.01,161.61 233.18,161.61 233.25,160.35 235.36,160.35 235.62,160.35 237.58,160.35 237.69,160.03 239.80,160.03 239.86,159.62 241.93,159.62 242.01,158.11 243.85,158.11 244.21,157.67 246.39,157.67 246.43,157.67 248.42,157.67 248.73,157.67 250.73,157.67 250.87,157.67 252.97,157.67 253.15,156.88 255.13,156.88 255.33,155.05 257.38,155.05 257.43,154.34 259.59,154.34 259.61,152.34 261.79,152.34 261.83,151.85 263.87,151.85 264.09,150.04 266.14,150.04 266.36,149.08 268.37,149.08 268.45,149.08 270.39,149.08 270.61,149.08 272.67,149.08 272.82,148.55 274.99,148.55 275.08,148.55 277.15,148.55 277.26,148.55 279.39,148.55 279.51,148.55 281.59,148.55 281.68,148.55 283.79,148.55 283.89,146.13 285.97,146.13 286.01,144.63 288.19,144.63 288.22,144.07 290.37,144.07 290.52,142.73 292.58,142.73 292.61,142.73 294.78,142.73 294.82,140.74 296.98,140.74 297.00,138.69 299.18,138.69 299.24,137.81 301.39,137.81 301.40,136.25 303.58,136.25 303.67,134.57 305.53,134.57 305.82,134.07 307.95,134.07 308.04,134.07 310.19,134.07 310.29,134.07 312.40,134.07 312.47,132.33 314.48,132.33 314.60,128.34 316.77,128.34 316.83,127.08 318.99,127.08 319.01,127.08 321.12,127.08 321.27,127.08 323.31,127.08 323.40,126.80 325.58,126.80 325.60,126.50 327.79,126.50 327.82,126.28 329.98,126.28 330.08,125.88 332.19,125.88 332.22,125.66 334.27,125.66 334.40,124.89 336.54,124.89 336.62,123.45 338.80,123.45 338.84,122.66 340.98,122.66 341.00,122.47 343.13,122.47 343.31,121.13 345.39,121.13 345.41,118.93 347.59,118.93 347.69,118.93 349.79,118.93 349.90,118.93 351.98,118.93 352.08,118.93 354.15,118.93 354.22,118.00 356.38,118.00 356.41,116.58 358.58,116.58 358.69,116.57 360.78,116.57 360.82,115.83 363.00,115.83 363.01,115.18 365.20,115.18 365.20,112.71 367.37,112.71 367.42,110.17 369.60,110.17 369.61,109.29 371.76,109.29 371.80,108.97 373.99,108.97 374.01,108.38 376.19,108.38 376.21,106.81 378.38,106.81 378.41,105.09 380.58,105.09 380.62,103.68 382.76,103.68 382.80,102.90 385.00,102.90 385.04,101.05 387.19,101.05 387.20,101.05 389.38,101.05 389.41,100.99 391.56,100.99 391.57,100.99 391.60,100.99 391.60,100.99 393.79,100.99 393.83,98.02 395.57,98.02 395.57,96.78 395.98,96.78 396.01,93.73 398.12,93.73 398.14,93.45 398.20,93.45 398.21,89.80 399.97,89.80 399.97,89.80 400.40,89.80 400.40,88.21 401.91,88.21 401.91,84.48 402.60,84.48 402.60,73.70 404.07,73.70 404.07,72.47 404.79,72.47 404.81,41.72 406.10,41.72 406.10,29.23 406.94,29.23 407.07,3.69 407.61,3.69 407.65,0.01 408.09,0.01 408.18,0.00 408.60,0.00 408.60,137.19 408.18,137.19 408.09,137.26 407.65,137.26 407.61,137.26 407.07,137.26 406.94,137.51 406.10,137.51 406.10,137.64 404.81,137.64 404.79,138.65 404.07,138.65 404.07,140.42 402.60,140.42 402.60,140.49 401.91,140.49 401.91,142.82 400.40,142.82 400.40,143.64 399.97,143.64 399.97,147.05 398.21,147.05 398.20,147.05 398.14,147.05 398.12,147.17 396.01,147.17 395.98,147.95 395.57,147.95 395.57,147.95 393.83,147.95 393.79,149.48 391.60,149.48 391.60,149.48 391.57,149.48 391.56,152.79 389.41,152.79 389.38,156.49 387.20,156.49 387.19,158.60 385.04,158.60 385.00,160.11 382.80,160.11 382.76,162.06 380.62,162.06 380.58,163.80 378.41,163.80 378.38,163.80 376.21,163.80 376.19,164.85 374.01,164.85 373.99,167.10 371.80,167.10 371.76,169.51 369.61,169.51 369.60,169.96 367.42,169.96 367.37,169.98 365.20,169.98 365.20,170.87 363.01,170.87 363.00,172.68 360.82,172.68 360.78,174.66 358.69,174.66 358.58,176.59 356.41,176.59 356.38,176.59 354.22,176.59 354.15,177.62 352.08,177.62 351.98,182.31 349.90,182.31 349.79,186.42 347.69,186.42 347.59,187.40 345.41,187.40 345.39,187.40 343.31,187.40 343.13,187.98 341.00,187.98 340.98,190.71 338.84,190.71 338.80,191.11 336.62,191.11 336.54,192.85 334.40,192.85 334.27,194.22 332.22,194.22 332.19,195.64 330.08,195.64 329.98,197.12 327.82,197.12 327.79,199.85 325.60,199.85 325.58,201.05 323.40,201.05 323.31,201.65 321.27,201.65 321.12,205.97 319.01,205.97 318.99,208.11 316.83,208.11 316.77,208.58 314.60,208.58 314.48,208.58 312.47,208.58 312.40,208.58 310.29,208.58 310.19,211.04 308.04,211.04 307.95,214.10 305.82,214.10 305.53,215.07 303.67,215.07 303.58,215.07 301.40,215.07 301.39,216.03 299.24,216.03 299.18,216.57 297.00,216.57 296.98,216.57 294.82,216.57 294.78,216.68 292.61,216.68 292.58,217.39 290.52,217.39 290.37,219.14 288.22,219.14 288.19,221.18 286.01,221.18 285.97,221.18 283.89,221.18 283.79,221.18 281.68,221.18 281.59,221.95 279.51,221.95 279.39,226.53 277.26,226.53 277.15,229.47 275.08,229.47 274.99,232.96 272.82,232.96 272.67,235.41 270.61,235.41 270.39,239.36 268.45,239.36 268.37,242.97 266.36,242.97 266.14,243.95 264.09,243.95 263.87,245.35 261.83,245.35 261.79,245.91 259.61,245.91 259.59,249.60 257.43,249.60 257.38,249.85 255.33,249.85 255.13,249.85 253.15,249.85 252.97,249.85 250.87,249.85 250.73,256.07 248.73,256.07 248.42,262.13 246.43,262.13 246.39,267.08 244.21,267.08 243.85,267.53 242.01,267.53 241.93,267.53 239.86,267.53 239.80,271.11 237.69,271.11 237.58,275.12 235.62,275.12 235.36,278.88 233.25,278.88 233.18,282.55 231.01,282.55 230.99,282.95 228.83,282.95 228.76,282.95 226.72,282.95 226.58,282.95 224.70,282.95 224.33,284.36 222.37,284.36 221.99,287.28 220.00,287.28 219.98,288.98 217.94,288.98 217.76,289.54 215.74,289.54 215.55,291.18 213.43,291.18 213.35,292.50 211.27,292.50 211.14,295.99 209.06,295.99 208.97,297.15 206.84,297.15 206.79,300.61 204.65,300.61 204.56,300.93 202.64,300.93 202.28,300.93 200.34,300.93 199.99,303.49 198.27,303.49 197.98,303.75 197.49,303.75 197.40,304.54 195.80,304.54 195.80,306.12 193.67,306.12 193.36,307.23 191.43,307.23 191.33,310.46 189.23,310.46 189.19,312.72 187.01,312.72 186.82,312.72 184.88,312.72 184.76,312.72 182.66,312.72 182.35,314.80 180.53,314.80 180.33,314.80 178.31,314.80 178.19,316.89 176.00,316.89 175.99,318.32 173.88,318.32 173.75,323.53 171.68,323.53 171.60,328.00 169.56,328.00 169.24,329.19 167.21,329.19 167.19,335.24 165.23,335.24 164.95,335.24 162.81,335.24 162.49,335.70 160.79,335.70 160.60,335.70 158.45,335.70 158.22,335.70 156.32,335.70 155.96,357.46 154.04,357.46 153.92,363.91 151.83,363.91 151.73,365.39 149.76,365.39 149.57,368.83 147.56,368.83 147.37,368.94 145.21,368.94 145.11,369.88 143.06,369.88 142.98,369.88 140.81,369.88 140.69,370.19 138.72,370.19 138.57,370.88 136.50,370.88 136.34,372.57 134.21,372.57 134.08,374.36 132.04,374.36 131.88,375.86 129.99,375.86 129.79,376.32 127.68,376.32 127.41,376.59 125.47,376.59 125.34,377.12 123.46,377.12 123.14,377.12 121.11,377.12 120.98,377.12 118.92,377.12 118.79,377.94 116.78,377.94 116.58,380.60 114.52,380.60 114.28,381.67 112.28,381.67 112.09,381.68 110.04,381.68 109.86,382.15 107.87,382.15 107.75,383.26 105.64,383.26 105.54,384.15 103.49,384.15 103.36,384.15 101.28,384.15 101.07,387.86 99.01,387.86 98.84,389.36 96.85,389.36 96.78,394.46 94.65,394.46 94.56,394.51 92.56,394.51 92.37,394.51 90.47,394.51 90.20,395.01 88.17,395.01 87.98,397.71 86.03,397.71 85.76,399.86 83.79,399.86 83.50,400.28 81.41,400.28 81.23,401.77 79.23,401.77 79.16,401.77 77.07,401.77 76.95,406.71 74.83,406.71 74.76,409.14 72.66,409.14 72.29,412.55 70.44,412.55 70.14,412.55 68.23,412.55 67.95,412.55 66.08,412.55 65.94,412.55 63.82,412.55 63.58,413.33 61.64,413.33 61.59,415.25 59.41,415.25 59.29,418.30 57.23,418.30 57.08,418.84 55.05,418.84 54.97,418.93 52.83,418.93 52.59,420.26 50.66,420.26 50.60,422.04 48.44,422.04 48.38,422.04 46.26,422.04 46.08,423.91 44.04,423.91 43.89,424.69 41.80,424.69 41.78,425.21 39.62,425.21 39.50,425.44 37.46,425.44 37.37,425.68 35.25,425.68 35.08,426.09 33.07,426.09 32.98,427.96 30.82,427.96 30.79,430.63 28.61,430.63 28.54,432.37 26.46,432.37 26.39,433.69 24.20,433.69 24.20,435.86 22.06,435.86 22.00,437.73 19.84,437.73 19.73,439.97 17.60,439.97 17.60,440.00 16.22,440.00 16.21,440.00 15.46,440.00 15.39,440.00 15.19,440.00 15.19,440.00 15.03,440.00 15.01,440.00 14.98,440.00"/></g>
<path class="ideal" d="M0.00,440.00 L440.00,0.00" stroke="#5f6b78" stroke-width="1.25" stroke-dasharray="6 4"/>
<g fill="none" stroke="#14508c" stroke-linecap="round" stroke-linejoin="round">
<polyline class="curve" points="14.98,440.00 15.19,440.00 15.19,434.13 16.33,434.13 16.33,433.33 17.28,433.33 17.30,422.91 18.69,422.91 18.69,419.25 22.92,419.25 22.93,412.31 27.12,412.31 27.22,406.15 28.00,406.15 28.03,403.11 42.50,403.11 42.51,400.00 43.03,400.00 43.08,396.72 50.30,396.72 50.55,387.39 57.08,387.39 57.23,378.60 70.73,378.60 70.79,355.00 95.08,355.00 95.30,342.64 129.79,342.64 129.99,324.63 147.76,324.63 147.77,296.74 151.60,296.74 151.73,266.39 166.11,266.39 166.11,264.85 187.45,264.85 187.59,264.00 188.62,264.00 188.64,255.64 205.39,255.64 205.46,233.20 230.90,233.20 230.94,220.00 231.44,220.00 231.45,214.05 234.14,214.05 234.36,202.48 243.85,202.48 244.21,200.00 244.67,200.00 244.70,197.70 265.63,197.70 265.68,190.27 268.07,190.27 268.09,180.22 304.22,180.22 304.30,175.47 318.28,175.47 318.28,153.92 347.25,153.92 347.26,146.67 347.43,146.67 347.47,141.94 370.00,141.94 370.00,140.80 370.52,140.80 370.57,138.90 379.73,138.90 379.75,131.13 385.80,131.13 385.82,125.71 386.53,125.71 386.56,121.38 398.82,121.38 398.83,114.66 403.97,114.66 403.97,114.07 407.65,114.07 407.67,110.00 408.60,110.00" stroke-width="1.25" clip-path="url(#frame)"/>
<g stroke-width="5.00"><path class="pool" d="M14.98,440.00 15.19,440.00"><title>Predicted 3.4% to 3.45%, recalled 0% (0 of 12)</title></path>
<path class="pool" d="M15.19,434.13 16.33,434.13"><title>Predicted 3.45% to 3.71%, recalled 1.33% (1 of 75)</title></path>
<path class="pool" d="M16.33,433.33 17.28,433.33"><title>Predicted 3.71% to 3.93%, recalled 1.52% (1 of 66)</title></path>
<path class="pool" d="M17.30,422.91 18.69,422.91"><title>Predicted 3.93% to 4.25%, recalled 3.88% (4 of 103)</title></path>
<path class="pool" d="M18.69,419.25 22.92,419.25"><title>Predicted 4.25% to 5.21%, recalled 4.72% (10 of 212)</title></path>
<path class="pool" d="M22.93,412.31 27.12,412.31"><title>Predicted 5.21% to 6.16%, recalled 6.29% (9 of 143)</title></path>
<path class="pool" d="M27.22,406.15 28.00,406.15"><title>Predicted 6.19% to 6.36%, recalled 7.69% (2 of 26)</title></path>
<path class="pool" d="M28.03,403.11 42.50,403.11"><title>Predicted 6.37% to 9.66%, recalled 8.39% (27 of 322)</title></path>
<path class="pool" d="M42.51,400.00 43.03,400.00"><title>Predicted 9.66% to 9.78%, recalled 9.09% (1 of 11)</title></path>
<path class="pool" d="M43.08,396.72 50.30,396.72"><title>Predicted 9.79% to 11.43%, recalled 9.84% (12 of 122)</title></path>
<path class="pool" d="M50.55,387.39 57.08,387.39"><title>Predicted 11.49% to 12.97%, recalled 11.96% (11 of 92)</title></path>
<path class="pool" d="M57.23,378.60 70.73,378.60"><title>Predicted 13.01% to 16.08%, recalled 13.95% (24 of 172)</title></path>
<path class="pool" d="M70.79,355.00 95.08,355.00"><title>Predicted 16.09% to 21.61%, recalled 19.32% (51 of 264)</title></path>
<path class="pool" d="M95.30,342.64 129.79,342.64"><title>Predicted 21.66% to 29.5%, recalled 22.13% (77 of 348)</title></path>
<path class="pool" d="M129.99,324.63 147.76,324.63"><title>Predicted 29.54% to 33.58%, recalled 26.22% (43 of 164)</title></path>
<path class="pool" d="M147.77,296.74 151.60,296.74"><title>Predicted 33.58% to 34.45%, recalled 32.56% (14 of 43)</title></path>
<path class="pool" d="M151.73,266.39 166.11,266.39"><title>Predicted 34.49% to 37.75%, recalled 39.46% (58 of 147)</title></path>
<path class="pool" d="M166.11,264.85 187.45,264.85"><title>Predicted 37.75% to 42.6%, recalled 39.81% (82 of 206)</title></path>
<path class="pool" d="M187.59,264.00 188.62,264.00"><title>Predicted 42.63% to 42.87%, recalled 40% (4 of 10)</title></path>
<path class="pool" d="M188.64,255.64 205.39,255.64"><title>Predicted 42.87% to 46.68%, recalled 41.9% (75 of 179)</title></path>
<path class="pool" d="M205.46,233.20 230.90,233.20"><title>Predicted 46.7% to 52.48%, recalled 47% (141 of 300)</title></path>
<path class="pool" d="M230.94,220.00 231.44,220.00"><title>Predicted 52.49% to 52.6%, recalled 50% (7 of 14)</title></path>
<path class="pool" d="M231.45,214.05 234.14,214.05"><title>Predicted 52.6% to 53.21%, recalled 51.35% (19 of 37)</title></path>
<path class="pool" d="M234.36,202.48 243.85,202.48"><title>Predicted 53.26% to 55.42%, recalled 53.98% (61 of 113)</title></path>
<path class="pool" d="M244.21,200.00 244.67,200.00"><title>Predicted 55.5% to 55.61%, recalled 54.55% (6 of 11)</title></path>
<path class="pool" d="M244.70,197.70 265.63,197.70"><title>Predicted 55.61% to 60.37%, recalled 55.07% (163 of 296)</title></path>
<path class="pool" d="M265.68,190.27 268.07,190.27"><title>Predicted 60.38% to 60.93%, recalled 56.76% (21 of 37)</title></path>
<path class="pool" d="M268.09,180.22 304.22,180.22"><title>Predicted 60.93% to 69.14%, recalled 59.04% (382 of 647)</title></path>
<path class="pool" d="M304.30,175.47 318.28,175.47"><title>Predicted 69.16% to 72.34%, recalled 60.12% (199 of 331)</title></path>
<path class="pool" d="M318.28,153.92 347.25,153.92"><title>Predicted 72.34% to 78.92%, recalled 65.02% (526 of 809)</title></path>
<path class="pool" d="M347.26,146.67 347.43,146.67"><title>Predicted 78.92% to 78.96%, recalled 66.67% (6 of 9)</title></path>
<path class="pool" d="M347.47,141.94 370.00,141.94"><title>Predicted 78.97% to 84.09%, recalled 67.74% (630 of 930)</title></path>
<path class="pool" d="M370.00,140.80 370.52,140.80"><title>Predicted 84.09% to 84.21%, recalled 68% (17 of 25)</title></path>
<path class="pool" d="M370.57,138.90 379.73,138.90"><title>Predicted 84.22% to 86.3%, recalled 68.43% (362 of 529)</title></path>
<path class="pool" d="M379.75,131.13 385.80,131.13"><title>Predicted 86.31% to 87.68%, recalled 70.2% (318 of 453)</title></path>
<path class="pool" d="M385.82,125.71 386.53,125.71"><title>Predicted 87.69% to 87.85%, recalled 71.43% (35 of 49)</title></path>
<path class="pool" d="M386.56,121.38 398.82,121.38"><title>Predicted 87.85% to 90.64%, recalled 72.41% (798 of 1,102)</title></path>
<path class="pool" d="M398.83,114.66 403.97,114.66"><title>Predicted 90.64% to 91.81%, recalled 73.94% (471 of 637)</title></path>
<path class="pool" d="M403.97,114.07 407.65,114.07"><title>Predicted 91.81% to 92.65%, recalled 74.07% (240 of 324)</title></path>
<path class="pool" d="M407.67,110.00 408.60,110.00"><title>Predicted 92.65% to 92.86%, recalled 75% (6 of 8)</title></path>
</g>
</g>
<g transform="translate(0 558)">
<g class="bar" transform="translate(0.50 0)"><title>Predicted 0% to under 2%: 0 answers, 0 in overconfident ranges</title>
<rect y="-50" width="7.80" height="50" fill-opacity="0"/>
<rect y="0.00" width="7.80" height="0.00" fill="#8793a1"/>
<rect y="0.00" width="7.80" height="0.00" fill="#c2381f"/></g>
<g class="bar" transform="translate(9.30 0)"><title>Predicted 2% to under 4%: 176 answers, 0 in overconfident ranges</title>
<rect y="-50" width="7.80" height="50" fill-opacity="0"/>
<rect y="-8.70" width="7.80" height="8.70" fill="#8793a1"/>
<rect y="0.00" width="7.80" height="0.00" fill="#c2381f"/></g>
<g class="bar" transform="translate(18.10 0)"><title>Predicted 4% to under 6%: 413 answers, 0 in overconfident ranges</title>
<rect y="-50" width="7.80" height="50" fill-opacity="0"/>
<rect y="-20.41" width="7.80" height="20.41" fill="#8793a1"/>
<rect y="0.00" width="7.80" height="0.00" fill="#c2381f"/></g>
<g class="bar" transform="translate(26.90 0)"><title>Predicted 6% to under 8%: 235 answers, 0 in overconfident ranges</title>
<rect y="-50" width="7.80" height="50" fill-opacity="0"/>
<rect y="-11.61" width="7.80" height="11.61" fill="#8793a1"/>
<rect y="0.00" width="7.80" height="0.00" fill="#c2381f"/></g>
<g class="bar" transform="translate(35.70 0)"><title>Predicted 8% to under 10%: 164 answers, 0 in overconfident ranges</title>
<rect y="-50" width="7.80" height="50" fill-opacity="0"/>
<rect y="-8.10" width="7.80" height="8.10" fill="#8793a1"/>
<rect y="0.00" width="7.80" height="0.00" fill="#c2381f"/></g>
<g class="bar" transform="translate(44.50 0)"><title>Predicted 10% to under 12%: 134 answers, 0 in overconfident ranges</title>
<rect y="-50" width="7.80" height="50" fill-opacity="0"/>
<rect y="-6.62" width="7.80" height="6.62" fill="#8793a1"/>
<rect y="0.00" width="7.80" height="0.00" fill="#c2381f"/></g>
<g class="bar" transform="translate(53.30 0)"><title>Predicted 12% to under 14%: 129 answers, 0 in overconfident ranges</title>
<rect y="-50" width="7.80" height="50" fill-opacity="0"/>
<rect y="-6.37" width="7.80" height="6.37" fill="#8793a1"/>
<rect y="0.00" width="7.80" height="0.00" fill="#c2381f"/></g>
<g class="bar" transform="translate(62.10 0)"><title>Predicted 14% to under 16%: 99 answers, 0 in overconfident ranges</title>
<rect y="-50" width="7.80" height="50" fill-opacity="0"/>
<rect y="-4.89" width="7.80" height="4.89" fill="#8793a1"/>
<rect y="0.00" width="7.80" height="0.00" fill="#c2381f"/></g>
<g class="bar" transform="translate(70.90 0)"><title>Predicted 16% to under 18%: 94 answers, 0 in overconfident ranges</title>
<rect y="-50" width="7.80" height="50" fill-opacity="0"/>
<rect y="-4.64" width="7.80" height="4.64" fill="#8793a1"/>
<rect y="0.00" width="7.80" height="0.00" fill="#c2381f"/></g>
<g class="bar" transform="translate(79.70 0)"><title>Predicted 18% to under 20%: 98 answers, 0 in overconfident ranges</title>
<rect y="-50" width="7.80" height="50" fill-opacity="0"/>
<rect y="-4.84" width="7.80" height="4.84" fill="#8793a1"/>
<rect y="0.00" width="7.80" height="0.00" fill="#c2381f"/></g>
<g class="bar" transform="translate(88.50 0)"><title>Predicted 20% to under 22%: 95 answers, 0 in overconfident ranges</title>
<rect y="-50" width="7.80" height="50" fill-opacity="0"/>
<rect y="-4.69" width="7.80" height="4.69" fill="#8793a1"/>
<rect y="0.00" width="7.80" height="0.00" fill="#c2381f"/></g>
<g class="bar" transform="translate(97.30 0)"><title>Predicted 22% to under 24%: 89 answers, 0 in overconfident ranges</title>
<rect y="-50" width="7.80" height="50" fill-opacity="0"/>
<rect y="-4.40" width="7.80" height="4.40" fill="#8793a1"/>
<rect y="0.00" width="7.80" height="0.00" fill="#c2381f"/></g>
<g class="bar" transform="translate(106.10 0)"><title>Predicted 24% to under 26%: 91 answers, 0 in overconfident ranges</title>
<rect y="-50" width="7.80" height="50" fill-opacity="0"/>
<rect y="-4.50" width="7.80" height="4.50" fill="#8793a1"/>
<rect y="0.00" width="7.80" height="0.00" fill="#c2381f"/></g>
<g class="bar" transform="translate(114.90 0)"><title>Predicted 26% to under 28%: 86 answers, 0 in overconfident ranges</title>
<rect y="-50" width="7.80" height="50" fill-opacity="0"/>
<rect y="-4.25" width="7.80" height="4.25" fill="#8793a1"/>
<rect y="0.00" width="7.80" height="0.00" fill="#c2381f"/></g>
<g class="bar" transform="translate(123.70 0)"><title>Predicted 28% to under 30%: 85 answers, 0 in overconfident ranges</title>
<rect y="-50" width="7.80" height="50" fill-opacity="0"/>
<rect y="-4.20" width="7.80" height="4.20" fill="#8793a1"/>
<rect y="0.00" width="7.80" height="0.00" fill="#c2381f"/></g>
<g class="bar" transform="translate(132.50 0)"><title>Predicted 30% to under 32%: 80 answers, 0 in overconfident ranges</title>
<rect y="-50" width="7.80" height="50" fill-opacity="0"/>
<rect y="-3.95" width="7.80" height="3.95" fill="#8793a1"/>
<rect y="0.00" width="7.80" height="0.00" fill="#c2381f"/></g>
<g class="bar" transform="translate(141.30 0)"><title>Predicted 32% to under 34%: 83 answers, 0 in overconfident ranges</title>
<rect y="-50" width="7.80" height="50" fill-opacity="0"/>
<rect y="-4.10" width="7.80" height="4.10" fill="#8793a1"/>
<rect y="0.00" width="7.80" height="0.00" fill="#c2381f"/></g>
<g class="bar" transform="translate(150.10 0)"><title>Predicted 34% to under 36%: 98 answers, 0 in overconfident ranges</title>
<rect y="-50" width="7.80" height="50" fill-opacity="0"/>
<rect y="-4.84" width="7.80" height="4.84" fill="#8793a1"/>
<rect y="0.00" width="7.80" height="0.00" fill="#c2381f"/></g>
<g class="bar" transform="translate(158.90 0)"><title>Predicted 36% to under 38%: 86 answers, 0 in overconfident ranges</title>
<rect y="-50" width="7.80" height="50" fill-opacity="0"/>
<rect y="-4.25" width="7.80" height="4.25" fill="#8793a1"/>
<rect y="0.00" width="7.80" height="0.00" fill="#c2381f"/></g>
<g class="bar" transform="translate(167.70 0)"><title>Predicted 38% to under 40%: 92 answers, 0 in overconfident ranges</title>
<rect y="-50" width="7.80" height="50" fill-opacity="0"/>
<rect y="-4.55" width="7.80" height="4.55" fill="#8793a1"/>
<rect y="0.00" width="7.80" height="0.00" fill="#c2381f"/></g>
<g class="bar" transform="translate(176.50 0)"><title>Predicted 40% to under 42%: 69 answers, 0 in overconfident ranges</title>
<rect y="-50" width="7.80" height="50" fill-opacity="0"/>
<rect y="-3.41" width="7.80" height="3.41" fill="#8793a1"/>
<rect y="0.00" width="7.80" height="0.00" fill="#c2381f"/></g>
<g class="bar" transform="translate(185.30 0)"><title>Predicted 42% to under 44%: 105 answers, 0 in overconfident ranges</title>
<rect y="-50" width="7.80" height="50" fill-opacity="0"/>
<rect y="-5.19" width="7.80" height="5.19" fill="#8793a1"/>
<rect y="0.00" width="7.80" height="0.00" fill="#c2381f"/></g>
<g class="bar" transform="translate(194.10 0)"><title>Predicted 44% to under 46%: 82 answers, 0 in overconfident ranges</title>
<rect y="-50" width="7.80" height="50" fill-opacity="0"/>
<rect y="-4.05" width="7.80" height="4.05" fill="#8793a1"/>
<rect y="0.00" width="7.80" height="0.00" fill="#c2381f"/></g>
<g class="bar" transform="translate(202.90 0)"><title>Predicted 46% to under 48%: 113 answers, 0 in overconfident ranges</title>
<rect y="-50" width="7.80" height="50" fill-opacity="0"/>
<rect y="-5.58" width="7.80" height="5.58" fill="#8793a1"/>
<rect y="0.00" width="7.80" height="0.00" fill="#c2381f"/></g>
<g class="bar" transform="translate(211.70 0)"><title>Predicted 48% to under 50%: 93 answers, 0 in overconfident ranges</title>
<rect y="-50" width="7.80" height="50" fill-opacity="0"/>
<rect y="-4.59" width="7.80" height="4.59" fill="#8793a1"/>
<rect y="0.00" width="7.80" height="0.00" fill="#c2381f"/></g>
<g class="bar" transform="translate(220.50 0)"><title>Predicted 50% to under 52%: 97 answers, 0 in overconfident ranges</title>
<rect y="-50" width="7.80" height="50" fill-opacity="0"/>
<rect y="-4.79" width="7.80" height="4.79" fill="#8793a1"/>
<rect y="0.00" width="7.80" height="0.00" fill="#c2381f"/></g>
<g class="bar" transform="translate(229.30 0)"><title>Predicted 52% to under 54%: 123 answers, 0 in overconfident ranges</title>
<rect y="-50" width="7.80" height="50" fill-opacity="0"/>
<rect y="-6.08" width="7.80" height="6.08" fill="#8793a1"/>
<rect y="0.00" width="7.80" height="0.00" fill="#c2381f"/></g>
<g class="bar" transform="translate(238.10 0)"><title>Predicted 54% to under 56%: 99 answers, 0 in overconfident ranges</title>
<rect y="-50" width="7.80" height="50" fill-opacity="0"/>
<rect y="-4.89" width="7.80" height="4.89" fill="#8793a1"/>
<rect y="0.00" width="7.80" height="0.00" fill="#c2381f"/></g>
<g class="bar" transform="translate(246.90 0)"><title>Predicted 56% to under 58%: 128 answers, 0 in overconfident ranges</title>
<rect y="-50" width="7.80" height="50" fill-opacity="0"/>
<rect y="-6.32" width="7.80" height="6.32" fill="#8793a1"/>
<rect y="0.00" width="7.80" height="0.00" fill="#c2381f"/></g>
<g class="bar" transform="translate(255.70 0)"><title>Predicted 58% to under 60%: 125 answers, 0 in overconfident ranges</title>
<rect y="-50" width="7.80" height="50" fill-opacity="0"/>
<rect y="-6.18" width="7.80" height="6.18" fill="#8793a1"/>
<rect y="0.00" width="7.80" height="0.00" fill="#c2381f"/></g>
<g class="bar" transform="translate(264.50 0)"><title>Predicted 60% to under 62%: 139 answers, 0 in overconfident ranges</title>
<rect y="-50" width="7.80" height="50" fill-opacity="0"/>
<rect y="-6.87" width="7.80" height="6.87" fill="#8793a1"/>
<rect y="0.00" width="7.80" height="0.00" fill="#c2381f"/></g>
<g class="bar" transform="translate(273.30 0)"><title>Predicted 62% to under 64%: 153 answers, 0 in overconfident ranges</title>
<rect y="-50" width="7.80" height="50" fill-opacity="0"/>
<rect y="-7.56" width="7.80" height="7.56" fill="#8793a1"/>
<rect y="0.00" width="7.80" height="0.00" fill="#c2381f"/></g>
<g class="bar" transform="translate(282.10 0)"><title>Predicted 64% to under 66%: 152 answers, 0 in overconfident ranges</title>
<rect y="-50" width="7.80" height="50" fill-opacity="0"/>
<rect y="-7.51" width="7.80" height="7.51" fill="#8793a1"/>
<rect y="0.00" width="7.80" height="0.00" fill="#c2381f"/></g>
<g class="bar" transform="translate(290.90 0)"><title>Predicted 66% to under 68%: 161 answers, 0 in overconfident ranges</title>
<rect y="-50" width="7.80" height="50" fill-opacity="0"/>
<rect y="-7.95" width="7.80" height="7.95" fill="#8793a1"/>
<rect y="0.00" width="7.80" height="0.00" fill="#c2381f"/></g>
<g class="bar" transform="translate(299.70 0)"><title>Predicted 68% to under 70%: 174 answers, 0 in overconfident ranges</title>
<rect y="-50" width="7.80" height="50" fill-opacity="0"/>
<rect y="-8.60" width="7.80" height="8.60" fill="#8793a1"/>
<rect y="0.00" width="7.80" height="0.00" fill="#c2381f"/></g>
<g class="bar" transform="translate(308.50 0)"><title>Predicted 70% to under 72%: 221 answers, 123 in overconfident ranges</title>
<rect y="-50" width="7.80" height="50" fill-opacity="0"/>
<rect y="-10.92" width="7.80" height="10.92" fill="#8793a1"/>
<rect y="-6.08" width="7.80" height="6.08" fill="#c2381f"/></g>
<g class="bar" transform="translate(317.30 0)"><title>Predicted 72% to under 74%: 225 answers, 225 in overconfident ranges</title>
<rect y="-50" width="7.80" height="50" fill-opacity="0"/>
<rect y="-11.12" width="7.80" height="11.12" fill="#8793a1"/>
<rect y="-11.12" width="7.80" height="11.12" fill="#c2381f"/></g>
<g class="bar" transform="translate(326.10 0)"><title>Predicted 74% to under 76%: 218 answers, 218 in overconfident ranges</title>
<rect y="-50" width="7.80" height="50" fill-opacity="0"/>
<rect y="-10.77" width="7.80" height="10.77" fill="#8793a1"/>
<rect y="-10.77" width="7.80" height="10.77" fill="#c2381f"/></g>
<g class="bar" transform="translate(334.90 0)"><title>Predicted 76% to under 78%: 285 answers, 285 in overconfident ranges</title>
<rect y="-50" width="7.80" height="50" fill-opacity="0"/>
<rect y="-14.08" width="7.80" height="14.08" fill="#8793a1"/>
<rect y="-14.08" width="7.80" height="14.08" fill="#c2381f"/></g>
<g class="bar" transform="translate(343.70 0)"><title>Predicted 78% to under 80%: 284 answers, 284 in overconfident ranges</title>
<rect y="-50" width="7.80" height="50" fill-opacity="0"/>
<rect y="-14.03" width="7.80" height="14.03" fill="#8793a1"/>
<rect y="-14.03" width="7.80" height="14.03" fill="#c2381f"/></g>
<g class="bar" transform="translate(352.50 0)"><title>Predicted 80% to under 82%: 352 answers, 352 in overconfident ranges</title>
<rect y="-50" width="7.80" height="50" fill-opacity="0"/>
<rect y="-17.39" width="7.80" height="17.39" fill="#8793a1"/>
<rect y="-17.39" width="7.80" height="17.39" fill="#c2381f"/></g>
<g class="bar" transform="translate(361.30 0)"><title>Predicted 82% to under 84%: 402 answers, 402 in overconfident ranges</title>
<rect y="-50" width="7.80" height="50" fill-opacity="0"/>
<rect y="-19.86" width="7.80" height="19.86" fill="#8793a1"/>
<rect y="-19.86" width="7.80" height="19.86" fill="#c2381f"/></g>
<g class="bar" transform="translate(370.10 0)"><title>Predicted 84% to under 86%: 509 answers, 509 in overconfident ranges</title>
<rect y="-50" width="7.80" height="50" fill-opacity="0"/>
<rect y="-25.15" width="7.80" height="25.15" fill="#8793a1"/>
<rect y="-25.15" width="7.80" height="25.15" fill="#c2381f"/></g>
<g class="bar" transform="translate(378.90 0)"><title>Predicted 86% to under 88%: 618 answers, 618 in overconfident ranges</title>
<rect y="-50" width="7.80" height="50" fill-opacity="0"/>
<rect y="-30.53" width="7.80" height="30.53" fill="#8793a1"/>
<rect y="-30.53" width="7.80" height="30.53" fill="#c2381f"/></g>
<g class="bar" transform="translate(387.70 0)"><title>Predicted 88% to under 90%: 800 answers, 800 in overconfident ranges</title>
<rect y="-50" width="7.80" height="50" fill-opacity="0"/>
<rect y="-39.53" width="7.80" height="39.53" fill="#8793a1"/>
<rect y="-39.53" width="7.80" height="39.53" fill="#c2381f"/></g>
<g class="bar" transform="translate(396.50 0)"><title>Predicted 90% to under 92%: 1,012 answers, 1,012 in overconfident ranges</title>
<rect y="-50" width="7.80" height="50" fill-opacity="0"/>
<rect y="-50.00" width="7.80" height="50.00" fill="#8793a1"/>
<rect y="-50.00" width="7.80" height="50.00" fill="#c2381f"/></g>
<g class="bar" transform="translate(405.30 0)"><title>Predicted 92% to under 94%: 212 answers, 141 in overconfident ranges</title>
<rect y="-50" width="7.80" height="50" fill-opacity="0"/>
<rect y="-10.47" width="7.80" height="10.47" fill="#8793a1"/>
<rect y="-6.97" width="7.80" height="6.97" fill="#c2381f"/></g>
<g class="bar" transform="translate(414.10 0)"><title>Predicted 94% to under 96%: 0 answers, 0 in overconfident ranges</title>
<rect y="-50" width="7.80" height="50" fill-opacity="0"/>
<rect y="0.00" width="7.80" height="0.00" fill="#8793a1"/>
<rect y="0.00" width="7.80" height="0.00" fill="#c2381f"/></g>
<g class="bar" transform="translate(422.90 0)"><title>Predicted 96% to under 98%: 0 answers, 0 in overconfident ranges</title>
<rect y="-50" width="7.80" height="50" fill-opacity="0"/>
<rect y="0.00" width="7.80" height="0.00" fill="#8793a1"/>
<rect y="0.00" width="7.80" height="0.00" fill="#c2381f"/></g>
<g class="bar" transform="translate(431.70 0)"><title>Predicted 98% to 100%: 0 answers, 0 in overconfident ranges</title>
<rect y="-50" width="7.80" height="50" fill-opacity="0"/>
<rect y="0.00" width="7.80" height="0.00" fill="#8793a1"/>
<rect y="0.00" width="7.80" height="0.00" fill="#c2381f"/></g>

<path d="M0,0.5 H440" stroke="#e3e7eb"/>
<text class="tallest" x="404.80" y="-55" text-anchor="end" font-size="12">1,012 answers</text>
</g>
<g><text class="caption" y="582" font-weight="normal" fill="#1f2933">9,378 of 9,378 answers in view</text></g>
<g><text class="caption" y="612" font-weight="bold" fill="#1f2933">All answers together</text></g>
<g><text class="caption" y="632" font-weight="normal" fill="#1f2933">Mean prediction 61.68%, recall 52.4%</text></g>
<g><text class="caption" y="652" font-weight="normal" fill="#1f2933">Shortfall 870.4, give or take 74.4 for luck</text></g>
<g><text class="caption" y="682" font-weight="bold" fill="#1f2933">The overconfident range</text></g>
<g><text class="caption" y="702" font-weight="normal" fill="#c2381f">71.02% to 92.29%: 4,969 answers, shortfall 767.5</text></g>
</g>
<g transform="translate(80 906)" font-size="13" fill="#5f6b78">
<text y="36">Shortfall is how many fewer answers were right than predicted, and is negative if more were. Luck is two standard deviations.</text>
<text y="54">A range is picked for doing badly, so its shortfall tends to overstate.</text>
<text y="72">The band supposes independent answers. Many answers from one learner make it too narrow.</text>
</g>
</svg>
