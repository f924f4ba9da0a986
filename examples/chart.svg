<svg xmlns="http://www.w3.org/2000/svg" width="1100" height="690" viewBox="0 0 1100 690" role="img" font-family="Helvetica, Arial, sans-serif" font-size="14" fill="#1f2933">
<title>Are the predictions honest?</title>
<rect width="1100" height="690" fill="white"/>
<text x="80" y="44" font-size="26" font-weight="bold">Are the predictions honest?</text>
<g transform="translate(80 74)" font-size="13">
<path d="M2,0 h24" stroke="#14508c" stroke-width="5.00" stroke-linecap="round"/>
<text x="36" y="4">Recall in each pool</text>
<path d="M190,0 h28" stroke="#5f6b78" stroke-width="1.25" stroke-dasharray="6 4"/>
<text x="226" y="4">Ideal</text>
<rect x="292" y="-7" width="28" height="14" fill="#7fb2e0" opacity="0.55"/>
<text x="328" y="4">95% band for the whole curve</text>
<rect x="540" y="-7" width="28" height="14" fill="#c2381f" opacity="0.45"/>
<text x="576" y="4">Overconfident: band and answers are below the ideal</text>
</g>
<text x="1060" y="44" font-size="12" text-anchor="end" fill="#5f6b78">Seed 1</text>
<g class="short" transform="translate(80 180)">
<text y="-54" font-size="18" font-weight="bold">Short gaps: under 7 days</text>
<text y="-33" fill="#5f6b78">10,622 answers in 47 pools</text>
<g font-size="12" fill="#5f6b78"><path d="M0,0 V440 M0,0 H440" stroke="#e3e7eb"/>
<text x="0" y="458" text-anchor="middle">0%</text>
<text x="-8" y="444" text-anchor="end">0%</text>
<path d="M88,0 V440 M0,88 H440" stroke="#e3e7eb"/>
<text x="88" y="458" text-anchor="middle">20%</text>
<text x="-8" y="356" text-anchor="end">20%</text>
<path d="M176,0 V440 M0,176 H440" stroke="#e3e7eb"/>
<text x="176" y="458" text-anchor="middle">40%</text>
<text x="-8" y="268" text-anchor="end">40%</text>
<path d="M264,0 V440 M0,264 H440" stroke="#e3e7eb"/>
<text x="264" y="458" text-anchor="middle">60%</text>
<text x="-8" y="180" text-anchor="end">60%</text>
<path d="M352,0 V440 M0,352 H440" stroke="#e3e7eb"/>
<text x="352" y="458" text-anchor="middle">80%</text>
<text x="-8" y="92" text-anchor="end">80%</text>
<path d="M440,0 V440 M0,440 H440" stroke="#e3e7eb"/>
<text x="440" y="458" text-anchor="middle">100%</text>
<text x="-8" y="4" text-anchor="end">100%</text>
</g>
<text x="220" y="480" text-anchor="middle">Predicted chance of remembering</text>
<text transform="translate(-48 220) rotate(-90)" text-anchor="middle">Actually recalled</text>
<text y="-14" fill="#5f6b78">No range is clearly overconfident</text>

<g class="band" fill="#7fb2e0" opacity="0.55"><polygon points="22.56,373.01 22.57,373.01 22.60,373.01 23.10,373.01 23.24,372.61 24.03,372.61 24.50,369.32 26.18,369.32 26.65,365.46 28.58,365.46 28.65,362.17 30.67,362.17 30.89,355.11 32.99,355.11 33.02,353.82 35.09,353.82 35.32,351.20 37.07,351.20 37.55,348.67 39.55,348.67 39.71,346.11 41.61,346.11 41.98,343.10 43.98,343.10 44.04,339.05 46.15,339.05 46.22,336.99 48.29,336.99 48.42,333.57 50.24,333.57 50.75,332.92 52.72,332.92 52.87,331.89 54.82,331.89 55.04,329.19 57.19,329.19 57.41,328.57 58.94,328.57 59.43,328.57 61.46,328.57 61.61,328.57 63.48,328.57 63.97,328.57 65.71,328.57 66.09,328.57 68.08,328.57 68.37,328.57 70.27,328.57 70.61,328.57 72.41,328.57 72.94,327.96 74.73,327.96 75.47,326.36 76.99,326.36 77.06,326.36 77.91,326.36 77.91,324.78 79.07,324.78 79.08,323.87 79.15,323.87 79.21,312.13 81.39,312.13 81.41,310.01 83.58,310.01 83.63,304.12 85.75,304.12 85.80,298.40 87.97,298.40 88.04,295.94 90.18,295.94 90.21,295.27 92.38,295.27 92.47,294.13 94.50,294.13 94.62,293.54 96.77,293.54 96.86,291.09 98.90,291.09 99.06,286.93 101.19,286.93 101.28,286.93 103.39,286.93 103.42,282.29 105.50,282.29 105.74,278.72 107.67,278.72 107.95,275.67 109.89,275.67 110.02,275.13 112.19,275.13 112.21,272.06 114.29,272.06 114.43,271.31 116.57,271.31 116.72,268.36 118.78,268.36 118.86,268.36 120.83,268.36 121.15,266.26 123.16,266.26 123.36,266.00 125.40,266.00 125.44,265.70 127.44,265.70 127.61,262.92 129.78,262.92 129.82,257.64 131.99,257.64 132.16,253.40 134.18,253.40 134.39,248.27 136.30,248.27 136.69,246.18 138.56,246.18 138.65,244.28 140.78,244.28 140.96,243.42 142.96,243.42 143.02,241.84 145.18,241.84 145.24,241.18 147.34,241.18 147.48,240.03 149.06,240.03 149.60,239.98 151.71,239.98 151.85,236.85 153.99,236.85 154.02,236.85 156.16,236.85 156.53,232.92 158.37,232.92 158.53,229.07 160.59,229.07 160.66,227.97 162.52,227.97 162.87,226.50 164.96,226.50 165.08,225.88 167.17,225.88 167.31,225.67 169.40,225.67 169.46,221.80 171.54,221.80 171.61,221.80 173.79,221.80 174.03,221.80 175.97,221.80 176.04,219.44 178.19,219.44 178.21,215.29 180.28,215.29 180.54,214.25 182.49,214.25 182.68,212.99 184.68,212.99 184.84,209.19 186.91,209.19 187.08,200.86 189.07,200.86 189.42,196.59 191.24,196.59 191.53,191.62 193.51,191.62 193.76,191.62 195.76,191.62 195.94,191.62 197.97,191.62 198.07,186.42 200.08,186.42 200.24,173.47 202.34,173.47 202.41,169.15 204.56,169.15 204.69,168.35 206.38,168.35 207.02,164.20 208.96,164.20 209.05,162.88 211.02,162.88 211.31,161.30 213.27,161.30 213.45,157.84 215.48,157.84 215.62,157.84 217.80,157.84 217.97,157.84 219.84,157.84 220.05,157.71 222.02,157.71 222.21,157.71 224.39,157.71 224.49,156.92 226.58,156.92 226.70,155.65 228.78,155.65 228.94,153.26 230.67,153.26 231.12,152.75 232.95,152.75 233.52,146.42 235.29,146.42 235.41,146.42 237.47,146.42 237.70,146.13 239.74,146.13 239.98,139.56 241.90,139.56 242.00,135.56 244.20,135.56 244.23,132.36 246.37,132.36 246.42,130.39 248.38,130.39 248.61,130.39 250.75,130.39 250.81,124.37 252.96,124.37 253.20,124.37 255.05,124.37 255.25,121.61 257.39,121.61 257.41,118.74 259.59,118.74 259.94,115.61 261.76,115.61 261.83,110.57 264.00,110.57 264.16,108.51 266.16,108.51 266.40,105.70 268.39,105.70 268.83,103.93 270.60,103.93 270.66,102.12 272.64,102.12 272.85,99.92 274.98,99.92 275.01,99.92 277.15,99.92 277.21,99.92 279.40,99.92 279.44,97.88 281.37,97.88 281.60,95.42 283.71,95.42 283.80,94.68 285.97,94.68 286.12,93.74 287.95,93.74 288.21,91.81 290.37,91.81 290.42,90.15 292.55,90.15 292.64,89.49 294.80,89.49 294.80,87.21 296.98,87.21 297.10,87.07 299.05,87.07 299.21,86.45 301.39,86.45 301.43,86.45 303.56,86.45 303.67,85.89 305.78,85.89 305.80,85.89 307.95,85.89 308.16,85.09 310.20,85.09 310.23,84.03 312.37,84.03 312.45,83.92 314.58,83.92 314.66,83.04 316.70,83.04 316.81,83.04 318.99,83.04 319.00,79.31 321.17,79.31 321.27,76.16 323.36,76.16 323.40,73.80 325.58,73.80 325.69,73.80 327.79,73.80 327.81,72.07 329.94,72.07 330.21,69.75 332.19,69.75 332.21,68.95 334.38,68.95 334.45,68.13 336.53,68.13 336.64,68.13 338.78,68.13 338.86,68.13 340.99,68.13 341.00,64.79 343.18,64.79 343.20,63.21 345.30,63.21 345.40,61.99 347.57,61.99 347.63,59.87 349.77,59.87 349.83,59.16 351.99,59.16 352.01,59.16 354.17,59.16 354.21,59.16 356.40,59.16 356.42,57.85 358.59,57.85 358.61,52.96 360.80,52.96 360.81,51.95 362.98,51.95 363.01,50.80 365.19,50.80 365.22,48.22 367.39,48.22 367.40,45.74 369.58,45.74 369.70,44.50 371.80,44.50 371.81,40.67 373.98,40.67 374.00,38.88 376.20,38.88 376.20,37.79 378.37,37.79 378.40,36.32 380.57,36.32 380.62,35.07 382.79,35.07 382.82,35.07 385.00,35.07 385.01,33.62 387.15,33.62 387.22,32.11 389.39,32.11 389.40,31.11 391.59,31.11 391.62,30.88 393.78,30.88 393.80,29.31 395.94,29.31 395.94,29.31 395.99,29.31 396.01,26.38 398.19,26.38 398.22,21.98 400.22,21.98 400.23,21.98 400.40,21.98 400.41,19.64 402.30,19.64 402.31,19.38 402.60,19.38 402.60,18.87 404.50,18.87 404.50,18.87 404.80,18.87 404.81,18.08 406.51,18.08 406.51,17.98 406.97,17.98 407.00,17.71 408.58,17.71 408.58,16.85 409.19,16.85 409.20,15.56 410.55,15.56 410.58,15.56 411.39,15.56 411.41,14.79 413.01,14.79 413.03,14.54 413.60,14.54 413.60,11.44 415.12,11.44 415.13,9.58 415.80,9.58 415.81,6.26 417.64,6.26 417.66,4.45 417.99,4.45 418.01,0.58 419.65,0.58 419.66,0.14 420.20,0.14 420.23,0.00 421.31,0.00 421.31,0.00 421.65,0.00 421.66,0.00 421.74,0.00 421.76,0.00 421.78,0.00 421.79,0.00 421.79,0.00 421.79,32.50 421.79,32.50 421.78,33.12 421.76,33.12 421.74,34.90 421.66,34.90 421.65,35.54 421.31,35.54 421.31,37.42 420.23,37.42 420.20,38.07 419.66,38.07 419.65,39.26 418.01,39.26 417.99,39.33 417.66,39.33 417.64,40.54 415.81,40.54 415.80,40.67 415.13,40.67 415.12,41.20 413.60,41.20 413.60,41.46 413.03,41.46 413.01,43.05 411.41,43.05 411.39,45.56 410.58,45.56 410.55,47.33 409.20,47.33 409.19,47.75 408.58,47.75 408.58,52.78 407.00,52.78 406.97,55.77 406.51,55.77 406.51,57.56 404.81,57.56 404.80,59.09 404.50,59.09 404.50,62.38 402.60,62.38 402.60,62.55 402.31,62.55 402.30,63.05 400.41,63.05 400.40,63.64 400.23,63.64 400.22,65.11 398.22,65.11 398.19,66.44 396.01,66.44 395.99,66.63 395.94,66.63 395.94,69.85 393.80,69.85 393.78,75.69 391.62,75.69 391.59,79.57 389.40,79.57 389.39,83.16 387.22,83.16 387.15,85.42 385.01,85.42 385.00,93.89 382.82,93.89 382.79,96.28 380.62,96.28 380.57,98.13 378.40,98.13 378.37,103.11 376.20,103.11 376.20,103.66 374.00,103.66 373.98,105.68 371.81,105.68 371.80,109.02 369.70,109.02 369.58,111.14 367.40,111.14 367.39,112.09 365.22,112.09 365.19,114.85 363.01,114.85 362.98,117.38 360.81,117.38 360.80,117.38 358.61,117.38 358.59,117.38 356.42,117.38 356.40,120.89 354.21,120.89 354.17,126.38 352.01,126.38 351.99,129.28 349.83,129.28 349.77,130.88 347.63,130.88 347.57,132.33 345.40,132.33 345.30,133.73 343.20,133.73 343.18,133.73 341.00,133.73 340.99,135.33 338.86,135.33 338.78,139.41 336.64,139.41 336.53,142.00 334.45,142.00 334.38,144.19 332.21,144.19 332.19,144.91 330.21,144.91 329.94,145.15 327.81,145.15 327.79,149.31 325.69,149.31 325.58,151.60 323.40,151.60 323.36,151.60 321.27,151.60 321.17,151.60 319.00,151.60 318.99,151.60 316.81,151.60 316.70,152.63 314.66,152.63 314.58,157.45 312.45,157.45 312.37,161.08 310.23,161.08 310.20,161.95 308.16,161.95 307.95,167.93 305.80,167.93 305.78,170.24 303.67,170.24 303.56,175.23 301.43,175.23 301.39,178.49 299.21,178.49 299.05,181.22 297.10,181.22 296.98,184.70 294.80,184.70 294.80,187.43 292.64,187.43 292.55,191.29 290.42,191.29 290.37,192.92 288.21,192.92 287.95,193.95 286.12,193.95 285.97,202.16 283.80,202.16 283.71,202.22 281.60,202.22 281.37,202.22 279.44,202.22 279.40,211.36 277.21,211.36 277.15,217.09 275.01,217.09 274.98,220.20 272.85,220.20 272.64,223.09 270.66,223.09 270.60,225.70 268.83,225.70 268.39,229.06 266.40,229.06 266.16,232.56 264.16,232.56 264.00,232.56 261.83,232.56 261.76,233.12 259.94,233.12 259.59,233.12 257.41,233.12 257.39,234.54 255.25,234.54 255.05,239.56 253.20,239.56 252.96,239.56 250.81,239.56 250.75,244.32 248.61,244.32 248.38,248.73 246.42,248.73 246.37,251.40 244.23,251.40 244.20,251.40 242.00,251.40 241.90,251.40 239.98,251.40 239.74,253.24 237.70,253.24 237.47,259.10 235.41,259.10 235.29,259.10 233.52,259.10 232.95,259.10 231.12,259.10 230.67,259.10 228.94,259.10 228.78,260.79 226.70,260.79 226.58,269.35 224.49,269.35 224.39,275.20 222.21,275.20 222.02,279.05 220.05,279.05 219.84,294.82 217.97,294.82 217.80,298.62 215.62,298.62 215.48,299.34 213.45,299.34 213.27,303.93 211.31,303.93 211.02,306.40 209.05,306.40 208.96,306.40 207.02,306.40 206.38,308.52 204.69,308.52 204.56,309.19 202.41,309.19 202.34,309.97 200.24,309.97 200.08,310.80 198.07,310.80 197.97,312.12 195.94,312.12 195.76,317.69 193.76,317.69 193.51,318.28 191.53,318.28 191.24,319.45 189.42,319.45 189.07,319.45 187.08,319.45 186.91,322.09 184.84,322.09 184.68,322.40 182.68,322.40 182.49,325.21 180.54,325.21 180.28,326.43 178.21,326.43 178.19,326.43 176.04,326.43 175.97,330.13 174.03,330.13 173.79,335.41 171.61,335.41 171.54,336.85 169.46,336.85 169.40,339.05 167.31,339.05 167.17,342.13 165.08,342.13 164.96,344.66 162.87,344.66 162.52,345.59 160.66,345.59 160.59,345.59 158.53,345.59 158.37,345.59 156.53,345.59 156.16,348.12 154.02,348.12 153.99,348.12 151.85,348.12 151.71,352.49 149.60,352.49 149.06,352.49 147.48,352.49 147.34,355.57 145.24,355.57 145.18,356.28 143.02,356.28 142.96,356.63 140.96,356.63 140.78,358.15 138.65,358.15 138.56,358.92 136.69,358.92 136.30,358.92 134.39,358.92 134.18,358.92 132.16,358.92 131.99,358.92 129.82,358.92 129.78,358.94 127.61,358.94 127.44,361.88 125.44,361.88 125.40,363.94 123.36,363.94 123.16,365.11 121.15,365.11 120.83,367.66 118.86,367.66 118.78,369.73 116.72,369.73 116.57,373.08 114.43,373.08 114.29,373.78 112.21,373.78 112.19,375.66 110.02,375.66 109.89,376.35 107.95,376.35 107.67,378.35 105.74,378.35 105.50,378.35 103.42,378.35 103.39,380.96 101.28,380.96 101.19,381.55 99.06,381.55 98.90,382.58 96.86,382.58 96.77,386.06 94.62,386.06 94.50,387.68 92.47,387.68 92.38,390.88 90.21,390.88 90.18,391.84 88.04,391.84 87.97,391.84 85.80,391.84 85.75,391.84 83.63,391.84 83.58,393.45 81.41,393.45 81.39,393.45 79.21,393.45 79.15,393.45 79.08,393.45 79.07,393.45 77.91,393.45 77.91,401.79 77.06,401.79 76.99,401.94 75.47,401.94 74.73,401.94 72.94,401.94 72.41,401.94 70.61,401.94 70.27,405.60 68.37,405.60 68.08,407.21 66.09,407.21 65.71,407.60 63.97,407.60 63.48,411.80 61.61,411.80 61.46,420.37 59.43,420.37 58.94,422.30 57.41,422.30 57.19,423.97 55.04,423.97 54.82,426.04 52.87,426.04 52.72,429.04 50.75,429.04 50.24,429.04 48.42,429.04 48.29,429.13 46.22,429.13 46.15,430.26 44.04,430.26 43.98,432.26 41.98,432.26 41.61,433.74 39.71,433.74 39.55,434.39 37.55,434.39 37.07,435.97 35.32,435.97 35.09,439.16 33.02,439.16 32.99,439.57 30.89,439.57 30.67,439.91 28.65,439.91 28.58,440.00 26.65,440.00 26.18,440.00 24.50,440.00 24.03,440.00 23.24,440.00 23.10,440.00 22.60,440.00 22.57,440.00 22.56,440.00"/></g>
<path d="M0,440 L440,0" stroke="#5f6b78" stroke-width="1.25" stroke-dasharray="6 4"/>
<g fill="none" stroke="#14508c" stroke-linecap="round" stroke-linejoin="round">
<polyline class="curve" points="22.56,440.00 22.66,440.00 22.69,421.67 28.11,421.67 28.20,420.87 30.38,420.87 30.58,413.33 33.09,413.33 33.15,403.33 33.97,403.33 33.98,402.35 50.75,402.35 51.18,388.24 52.46,388.24 52.46,383.23 58.60,383.23 58.74,363.64 89.40,363.64 89.40,342.22 91.06,342.22 91.09,335.65 106.77,335.65 106.77,331.51 112.51,331.51 112.56,330.00 114.14,330.00 114.14,321.47 135.84,321.47 135.92,311.90 144.20,311.90 144.21,310.59 145.62,310.59 145.98,300.43 163.67,300.43 163.75,269.77 190.76,269.77 190.96,261.25 193.81,261.25 194.15,259.76 209.27,259.76 209.40,223.19 215.37,223.19 215.48,220.00 215.63,220.00 216.01,202.35 244.57,202.35 244.58,185.26 264.00,185.26 264.16,160.00 270.43,160.00 270.44,153.04 284.48,153.04 284.50,131.80 296.48,131.80 296.55,115.22 325.21,115.22 325.21,109.01 333.25,109.01 333.25,98.69 343.92,98.69 343.92,94.12 349.50,94.12 349.51,91.67 350.03,91.67 350.06,85.11 363.53,85.11 363.58,78.91 367.86,78.91 367.87,74.26 376.48,74.26 376.51,67.69 376.71,67.69 376.76,67.38 381.87,67.38 381.90,50.07 388.15,50.07 388.15,46.61 397.10,46.61 397.12,44.98 402.25,44.98 402.25,37.97 403.92,37.97 403.93,28.14 415.54,28.14 415.55,25.25 418.55,25.25 418.55,23.91 419.25,23.91 419.25,12.72 420.51,12.72 420.52,6.72 421.36,6.72 421.37,0.00 421.79,0.00" stroke-width="1.25"/>
<g stroke-width="5.00"><path class="pool" d="M22.56,440.00 22.66,440.00"><title>Predicted 5.13% to 5.15%, recalled 0% (0 of 6)</title></path>
<path class="pool" d="M22.69,421.67 28.11,421.67"><title>Predicted 5.16% to 6.39%, recalled 4.17% (2 of 48)</title></path>
<path class="pool" d="M28.20,420.87 30.38,420.87"><title>Predicted 6.41% to 6.91%, recalled 4.35% (1 of 23)</title></path>
<path class="pool" d="M30.58,413.33 33.09,413.33"><title>Predicted 6.95% to 7.52%, recalled 6.06% (2 of 33)</title></path>
<path class="pool" d="M33.15,403.33 33.97,403.33"><title>Predicted 7.53% to 7.72%, recalled 8.33% (1 of 12)</title></path>
<path class="pool" d="M33.98,402.35 50.75,402.35"><title>Predicted 7.72% to 11.53%, recalled 8.56% (16 of 187)</title></path>
<path class="pool" d="M51.18,388.24 52.46,388.24"><title>Predicted 11.63% to 11.92%, recalled 11.76% (2 of 17)</title></path>
<path class="pool" d="M52.46,383.23 58.60,383.23"><title>Predicted 11.92% to 13.32%, recalled 12.9% (8 of 62)</title></path>
<path class="pool" d="M58.74,363.64 89.40,363.64"><title>Predicted 13.35% to 20.32%, recalled 17.36% (84 of 484)</title></path>
<path class="pool" d="M89.40,342.22 91.06,342.22"><title>Predicted 20.32% to 20.69%, recalled 22.22% (6 of 27)</title></path>
<path class="pool" d="M91.09,335.65 106.77,335.65"><title>Predicted 20.7% to 24.27%, recalled 23.72% (60 of 253)</title></path>
<path class="pool" d="M106.77,331.51 112.51,331.51"><title>Predicted 24.27% to 25.57%, recalled 24.66% (18 of 73)</title></path>
<path class="pool" d="M112.56,330.00 114.14,330.00"><title>Predicted 25.58% to 25.94%, recalled 25% (4 of 16)</title></path>
<path class="pool" d="M114.14,321.47 135.84,321.47"><title>Predicted 25.94% to 30.87%, recalled 26.94% (66 of 245)</title></path>
<path class="pool" d="M135.92,311.90 144.20,311.90"><title>Predicted 30.89% to 32.77%, recalled 29.11% (23 of 79)</title></path>
<path class="pool" d="M144.21,310.59 145.62,310.59"><title>Predicted 32.78% to 33.1%, recalled 29.41% (5 of 17)</title></path>
<path class="pool" d="M145.98,300.43 163.67,300.43"><title>Predicted 33.18% to 37.2%, recalled 31.72% (59 of 186)</title></path>
<path class="pool" d="M163.75,269.77 190.76,269.77"><title>Predicted 37.22% to 43.35%, recalled 38.69% (118 of 305)</title></path>
<path class="pool" d="M190.96,261.25 193.81,261.25"><title>Predicted 43.4% to 44.05%, recalled 40.63% (13 of 32)</title></path>
<path class="pool" d="M194.15,259.76 209.27,259.76"><title>Predicted 44.13% to 47.56%, recalled 40.96% (68 of 166)</title></path>
<path class="pool" d="M209.40,223.19 215.37,223.19"><title>Predicted 47.59% to 48.95%, recalled 49.28% (34 of 69)</title></path>
<path class="pool" d="M215.48,220.00 215.63,220.00"><title>Predicted 48.97% to 49.01%, recalled 50% (2 of 4)</title></path>
<path class="pool" d="M216.01,202.35 244.57,202.35"><title>Predicted 49.09% to 55.58%, recalled 54.01% (175 of 324)</title></path>
<path class="pool" d="M244.58,185.26 264.00,185.26"><title>Predicted 55.59% to 60%, recalled 57.89% (154 of 266)</title></path>
<path class="pool" d="M264.16,160.00 270.43,160.00"><title>Predicted 60.04% to 61.46%, recalled 63.64% (70 of 110)</title></path>
<path class="pool" d="M270.44,153.04 284.48,153.04"><title>Predicted 61.46% to 64.65%, recalled 65.22% (150 of 230)</title></path>
<path class="pool" d="M284.50,131.80 296.48,131.80"><title>Predicted 64.66% to 67.38%, recalled 70.05% (152 of 217)</title></path>
<path class="pool" d="M296.55,115.22 325.21,115.22"><title>Predicted 67.4% to 73.91%, recalled 73.81% (451 of 611)</title></path>
<path class="pool" d="M325.21,109.01 333.25,109.01"><title>Predicted 73.91% to 75.74%, recalled 75.23% (167 of 222)</title></path>
<path class="pool" d="M333.25,98.69 343.92,98.69"><title>Predicted 75.74% to 78.16%, recalled 77.57% (249 of 321)</title></path>
<path class="pool" d="M343.92,94.12 349.50,94.12"><title>Predicted 78.16% to 79.43%, recalled 78.61% (147 of 187)</title></path>
<path class="pool" d="M349.51,91.67 350.03,91.67"><title>Predicted 79.43% to 79.55%, recalled 79.17% (19 of 24)</title></path>
<path class="pool" d="M350.06,85.11 363.53,85.11"><title>Predicted 79.56% to 82.62%, recalled 80.66% (417 of 517)</title></path>
<path class="pool" d="M363.58,78.91 367.86,78.91"><title>Predicted 82.63% to 83.6%, recalled 82.07% (151 of 184)</title></path>
<path class="pool" d="M367.87,74.26 376.48,74.26"><title>Predicted 83.61% to 85.56%, recalled 83.12% (330 of 397)</title></path>
<path class="pool" d="M376.51,67.69 376.71,67.69"><title>Predicted 85.57% to 85.62%, recalled 84.62% (11 of 13)</title></path>
<path class="pool" d="M376.76,67.38 381.87,67.38"><title>Predicted 85.63% to 86.79%, recalled 84.69% (271 of 320)</title></path>
<path class="pool" d="M381.90,50.07 388.15,50.07"><title>Predicted 86.8% to 88.22%, recalled 88.62% (366 of 413)</title></path>
<path class="pool" d="M388.15,46.61 397.10,46.61"><title>Predicted 88.22% to 90.25%, recalled 89.41% (692 of 774)</title></path>
<path class="pool" d="M397.12,44.98 402.25,44.98"><title>Predicted 90.25% to 91.42%, recalled 89.78% (483 of 538)</title></path>
<path class="pool" d="M402.25,37.97 403.92,37.97"><title>Predicted 91.42% to 91.8%, recalled 91.37% (180 of 197)</title></path>
<path class="pool" d="M403.93,28.14 415.54,28.14"><title>Predicted 91.8% to 94.44%, recalled 93.6% (1,478 of 1,579)</title></path>
<path class="pool" d="M415.55,25.25 418.55,25.25"><title>Predicted 94.44% to 95.12%, recalled 94.26% (345 of 366)</title></path>
<path class="pool" d="M418.55,23.91 419.25,23.91"><title>Predicted 95.12% to 95.28%, recalled 94.57% (87 of 92)</title></path>
<path class="pool" d="M419.25,12.72 420.51,12.72"><title>Predicted 95.28% to 95.57%, recalled 97.11% (168 of 173)</title></path>
<path class="pool" d="M420.52,6.72 421.36,6.72"><title>Predicted 95.57% to 95.76%, recalled 98.47% (129 of 131)</title></path>
<path class="pool" d="M421.37,0.00 421.79,0.00"><title>Predicted 95.77% to 95.86%, recalled 100% (72 of 72)</title></path>
</g>
</g>
</g><g class="long" transform="translate(620 180)">
<text y="-54" font-size="18" font-weight="bold">Long gaps: 7 days or more</text>
<text y="-33" fill="#5f6b78">9,378 answers in 40 pools</text>
<g font-size="12" fill="#5f6b78"><path d="M0,0 V440 M0,0 H440" stroke="#e3e7eb"/>
<text x="0" y="458" text-anchor="middle">0%</text>
<text x="-8" y="444" text-anchor="end">0%</text>
<path d="M88,0 V440 M0,88 H440" stroke="#e3e7eb"/>
<text x="88" y="458" text-anchor="middle">20%</text>
<text x="-8" y="356" text-anchor="end">20%</text>
<path d="M176,0 V440 M0,176 H440" stroke="#e3e7eb"/>
<text x="176" y="458" text-anchor="middle">40%</text>
<text x="-8" y="268" text-anchor="end">40%</text>
<path d="M264,0 V440 M0,264 H440" stroke="#e3e7eb"/>
<text x="264" y="458" text-anchor="middle">60%</text>
<text x="-8" y="180" text-anchor="end">60%</text>
<path d="M352,0 V440 M0,352 H440" stroke="#e3e7eb"/>
<text x="352" y="458" text-anchor="middle">80%</text>
<text x="-8" y="92" text-anchor="end">80%</text>
<path d="M440,0 V440 M0,440 H440" stroke="#e3e7eb"/>
<text x="440" y="458" text-anchor="middle">100%</text>
<text x="-8" y="4" text-anchor="end">100%</text>
</g>
<text x="220" y="480" text-anchor="middle">Predicted chance of remembering</text>
<text transform="translate(-48 220) rotate(-90)" text-anchor="middle">Actually recalled</text>
<text y="-14" fill="#c2381f">Overconfident at 71.02% to 92.49%</text>
<g class="overconfident" fill="#c2381f"><title>Overconfident at 71.02% to 92.49%</title>
<g opacity="0.1"><rect x="312.47" y="0.00" width="94.47" height="440.00"/></g>
<g opacity="0.4"><polygon points="312.47,132.33 314.48,132.33 314.60,128.58 316.77,128.58 316.83,127.53 318.99,127.53 319.01,127.53 321.12,127.53 321.27,127.53 323.31,127.53 323.40,126.90 325.58,126.90 325.60,126.75 327.79,126.75 327.82,126.56 329.98,126.56 330.08,125.88 332.19,125.88 332.22,125.72 334.27,125.72 334.40,125.44 336.54,125.44 336.62,123.58 338.80,123.58 338.84,123.58 340.98,123.58 341.00,122.58 343.13,122.58 343.31,121.27 345.39,121.27 345.41,119.05 347.59,119.05 347.69,119.05 349.79,119.05 349.90,119.05 351.98,119.05 352.08,119.05 354.15,119.05 354.22,118.00 356.38,118.00 356.41,117.27 358.58,117.27 358.69,116.68 360.78,116.68 360.82,116.54 363.00,116.54 363.01,115.18 365.20,115.18 365.20,113.39 367.37,113.39 367.42,110.42 369.60,110.42 369.61,109.56 371.76,109.56 371.80,109.27 373.99,109.27 374.01,108.76 376.19,108.76 376.21,106.85 378.38,106.85 378.41,105.60 380.58,105.60 380.62,104.09 382.76,104.09 382.80,102.90 385.00,102.90 385.04,101.55 387.19,101.55 387.20,101.55 389.38,101.55 389.41,101.55 391.56,101.55 391.57,101.55 391.60,101.55 391.60,101.49 393.79,101.49 393.83,98.18 395.57,98.18 395.57,97.46 395.98,97.46 396.01,94.86 398.12,94.86 398.14,93.45 398.20,93.45 398.21,92.04 399.97,92.04 399.97,90.17 400.40,90.17 400.40,89.14 401.91,89.14 401.91,86.16 402.60,86.16 402.60,77.14 404.07,77.14 404.07,72.83 404.79,72.83 404.81,42.33 406.10,42.33 406.10,40.79 406.94,40.79 406.94,33.06 312.47,127.53"/></g>
</g>
<g class="band" fill="#7fb2e0" opacity="0.55"><polygon points="14.98,402.00 15.01,402.00 15.03,401.34 15.19,401.34 15.19,401.34 15.39,401.34 15.46,397.31 16.21,397.31 16.22,391.80 17.60,391.80 17.60,388.34 19.73,388.34 19.84,382.40 22.00,382.40 22.06,378.32 24.20,378.32 24.20,375.66 26.39,375.66 26.46,371.60 28.54,371.60 28.61,371.60 30.79,371.60 30.82,370.70 32.98,370.70 33.07,368.57 35.08,368.57 35.25,363.39 37.37,363.39 37.46,359.62 39.50,359.62 39.62,352.94 41.78,352.94 41.80,347.94 43.89,347.94 44.04,347.94 46.08,347.94 46.26,340.68 48.38,340.68 48.44,336.64 50.60,336.64 50.66,335.09 52.59,335.09 52.83,332.95 54.97,332.95 55.05,326.98 57.08,326.98 57.23,326.98 59.29,326.98 59.41,326.29 61.59,326.29 61.64,324.77 63.58,324.77 63.82,322.71 65.94,322.71 66.08,320.20 67.95,320.20 68.23,316.73 70.14,316.73 70.44,316.45 72.29,316.45 72.66,316.45 74.76,316.45 74.83,316.45 76.95,316.45 77.07,316.06 79.16,316.06 79.23,313.12 81.23,313.12 81.41,310.88 83.50,310.88 83.79,310.88 85.76,310.88 86.03,308.61 87.98,308.61 88.17,308.61 90.20,308.61 90.47,303.51 92.37,303.51 92.56,300.72 94.56,300.72 94.65,300.59 96.78,300.59 96.85,300.57 98.84,300.57 99.01,300.57 101.07,300.57 101.28,299.79 103.36,299.79 103.49,295.55 105.54,295.55 105.64,292.83 107.75,292.83 107.87,292.83 109.86,292.83 110.04,286.46 112.09,286.46 112.28,284.43 114.28,284.43 114.52,284.43 116.58,284.43 116.78,284.43 118.79,284.43 118.92,284.43 120.98,284.43 121.11,277.93 123.14,277.93 123.46,271.25 125.34,271.25 125.47,263.61 127.41,263.61 127.68,257.51 129.79,257.51 129.99,255.33 131.88,255.33 132.04,253.72 134.08,253.72 134.21,253.72 136.34,253.72 136.50,251.55 138.57,251.55 138.72,237.97 140.69,237.97 140.81,232.82 142.98,232.82 143.06,230.94 145.11,230.94 145.21,226.97 147.37,226.97 147.56,226.40 149.57,226.40 149.76,221.34 151.73,221.34 151.83,221.34 153.92,221.34 154.04,221.34 155.96,221.34 156.32,221.34 158.22,221.34 158.45,221.34 160.60,221.34 160.79,218.50 162.49,218.50 162.81,216.61 164.95,216.61 165.23,215.03 167.19,215.03 167.21,212.77 169.24,212.77 169.56,211.81 171.60,211.81 171.68,211.81 173.75,211.81 173.88,209.57 175.99,209.57 176.00,208.32 178.19,208.32 178.31,207.33 180.33,207.33 180.53,207.33 182.35,207.33 182.66,206.08 184.76,206.08 184.88,201.98 186.82,201.98 187.01,199.32 189.19,199.32 189.23,198.36 191.33,198.36 191.43,195.74 193.36,195.74 193.67,193.99 195.80,193.99 195.80,189.69 197.40,189.69 197.49,189.05 197.98,189.05 198.27,189.05 199.99,189.05 200.34,187.71 202.28,187.71 202.64,183.68 204.56,183.68 204.65,183.09 206.79,183.09 206.84,179.59 208.97,179.59 209.06,178.71 211.14,178.71 211.27,178.36 213.35,178.36 213.43,177.23 215.55,177.23 215.74,175.59 217.76,175.59 217.94,172.49 219.98,172.49 220.00,172.49 221.99,172.49 222.37,171.69 224.33,171.69 224.70,168.22 226.58,168.22 226.72,166.73 228.76,166.73 228.83,162.44 230.99,162.44 231.01,162.11 233.18,162.11 233.25,160.63 235.36,160.63 235.62,160.63 237.58,160.63 237.69,160.63 239.80,160.63 239.86,159.97 241.93,159.97 242.01,158.11 243.85,158.11 244.21,158.11 246.39,158.11 246.43,158.11 248.42,158.11 248.73,158.11 250.73,158.11 250.87,158.11 252.97,158.11 253.15,157.02 255.13,157.02 255.33,155.05 257.38,155.05 257.43,155.05 259.59,155.05 259.61,152.34 261.79,152.34 261.83,152.30 263.87,152.30 264.09,150.55 266.14,150.55 266.36,149.81 268.37,149.81 268.45,149.81 270.39,149.81 270.61,149.81 272.67,149.81 272.82,149.48 274.99,149.48 275.08,149.48 277.15,149.48 277.26,149.48 279.39,149.48 279.51,149.48 281.59,149.48 281.68,149.48 283.79,149.48 283.89,146.19 285.97,146.19 286.01,145.88 288.19,145.88 288.22,145.27 290.37,145.27 290.52,142.73 292.58,142.73 292.61,142.73 294.78,142.73 294.82,141.11 296.98,141.11 297.00,138.83 299.18,138.83 299.24,138.29 301.39,138.29 301.40,136.25 303.58,136.25 303.67,134.94 305.53,134.94 305.82,134.84 307.95,134.84 308.04,134.84 310.19,134.84 310.29,134.84 312.40,134.84 312.47,132.33 314.48,132.33 314.60,128.58 316.77,128.58 316.83,127.53 318.99,127.53 319.01,127.53 321.12,127.53 321.27,127.53 323.31,127.53 323.40,126.90 325.58,126.90 325.60,126.75 327.79,126.75 327.82,126.56 329.98,126.56 330.08,125.88 332.19,125.88 332.22,125.72 334.27,125.72 334.40,125.44 336.54,125.44 336.62,123.58 338.80,123.58 338.84,123.58 340.98,123.58 341.00,122.58 343.13,122.58 343.31,121.27 345.39,121.27 345.41,119.05 347.59,119.05 347.69,119.05 349.79,119.05 349.90,119.05 351.98,119.05 352.08,119.05 354.15,119.05 354.22,118.00 356.38,118.00 356.41,117.27 358.58,117.27 358.69,116.68 360.78,116.68 360.82,116.54 363.00,116.54 363.01,115.18 365.20,115.18 365.20,113.39 367.37,113.39 367.42,110.42 369.60,110.42 369.61,109.56 371.76,109.56 371.80,109.27 373.99,109.27 374.01,108.76 376.19,108.76 376.21,106.85 378.38,106.85 378.41,105.60 380.58,105.60 380.62,104.09 382.76,104.09 382.80,102.90 385.00,102.90 385.04,101.55 387.19,101.55 387.20,101.55 389.38,101.55 389.41,101.55 391.56,101.55 391.57,101.55 391.60,101.55 391.60,101.49 393.79,101.49 393.83,98.18 395.57,98.18 395.57,97.46 395.98,97.46 396.01,94.86 398.12,94.86 398.14,93.45 398.20,93.45 398.21,92.04 399.97,92.04 399.97,90.17 400.40,90.17 400.40,89.14 401.91,89.14 401.91,86.16 402.60,86.16 402.60,77.14 404.07,77.14 404.07,72.83 404.79,72.83 404.81,42.33 406.10,42.33 406.10,40.79 406.94,40.79 407.07,3.69 407.61,3.69 407.65,0.02 408.09,0.02 408.18,0.00 408.60,0.00 408.60,137.03 408.18,137.03 408.09,137.26 407.65,137.26 407.61,137.26 407.07,137.26 406.94,137.51 406.10,137.51 406.10,137.51 404.81,137.51 404.79,138.65 404.07,138.65 404.07,139.48 402.60,139.48 402.60,139.80 401.91,139.80 401.91,142.74 400.40,142.74 400.40,142.74 399.97,142.74 399.97,145.52 398.21,145.52 398.20,145.52 398.14,145.52 398.12,146.37 396.01,146.37 395.98,146.71 395.57,146.71 395.57,146.71 393.83,146.71 393.79,148.83 391.60,148.83 391.60,149.43 391.57,149.43 391.56,152.42 389.41,152.42 389.38,156.49 387.20,156.49 387.19,158.21 385.04,158.21 385.00,159.86 382.80,159.86 382.76,161.21 380.62,161.21 380.58,162.05 378.41,162.05 378.38,162.05 376.21,162.05 376.19,164.12 374.01,164.12 373.99,166.96 371.80,166.96 371.76,168.77 369.61,168.77 369.60,168.87 367.42,168.87 367.37,169.91 365.20,169.91 365.20,170.77 363.01,170.77 363.00,172.22 360.82,172.22 360.78,173.96 358.69,173.96 358.58,176.01 356.41,176.01 356.38,176.01 354.22,176.01 354.15,177.62 352.08,177.62 351.98,182.09 349.90,182.09 349.79,186.42 347.69,186.42 347.59,186.42 345.41,186.42 345.39,186.42 343.31,186.42 343.13,186.42 341.00,186.42 340.98,190.07 338.84,190.07 338.80,190.07 336.62,190.07 336.54,191.46 334.40,191.46 334.27,194.22 332.22,194.22 332.19,195.64 330.08,195.64 329.98,196.94 327.82,196.94 327.79,199.36 325.60,199.36 325.58,200.48 323.40,200.48 323.31,201.53 321.27,201.53 321.12,205.72 319.01,205.72 318.99,206.76 316.83,206.76 316.77,206.76 314.60,206.76 314.48,206.76 312.47,206.76 312.40,207.27 310.29,207.27 310.19,211.04 308.04,211.04 307.95,213.74 305.82,213.74 305.53,213.76 303.67,213.76 303.58,213.76 301.40,213.76 301.39,215.76 299.24,215.76 299.18,215.76 297.00,215.76 296.98,215.76 294.82,215.76 294.78,216.68 292.61,216.68 292.58,216.75 290.52,216.75 290.37,218.43 288.22,218.43 288.19,219.93 286.01,219.93 285.97,219.93 283.89,219.93 283.79,219.93 281.68,219.93 281.59,221.88 279.51,221.88 279.39,226.50 277.26,226.50 277.15,228.74 275.08,228.74 274.99,231.39 272.82,231.39 272.67,234.96 270.61,234.96 270.39,238.94 268.45,238.94 268.37,242.06 266.36,242.06 266.14,242.06 264.09,242.06 263.87,244.83 261.83,244.83 261.79,244.83 259.61,244.83 259.59,248.39 257.43,248.39 257.38,248.39 255.33,248.39 255.13,248.39 253.15,248.39 252.97,248.39 250.87,248.39 250.73,254.17 248.73,254.17 248.42,261.70 246.43,261.70 246.39,267.08 244.21,267.08 243.85,267.08 242.01,267.08 241.93,267.08 239.86,267.08 239.80,270.31 237.69,270.31 237.58,275.12 235.62,275.12 235.36,277.38 233.25,277.38 233.18,282.04 231.01,282.04 230.99,282.04 228.83,282.04 228.76,282.04 226.72,282.04 226.58,282.04 224.70,282.04 224.33,283.80 222.37,283.80 221.99,287.28 220.00,287.28 219.98,287.58 217.94,287.58 217.76,288.57 215.74,288.57 215.55,290.93 213.43,290.93 213.35,291.50 211.27,291.50 211.14,295.99 209.06,295.99 208.97,295.99 206.84,295.99 206.79,299.44 204.65,299.44 204.56,299.93 202.64,299.93 202.28,299.93 200.34,299.93 199.99,303.49 198.27,303.49 197.98,303.49 197.49,303.49 197.40,303.57 195.80,303.57 195.80,306.02 193.67,306.02 193.36,306.87 191.43,306.87 191.33,310.06 189.23,310.06 189.19,312.02 187.01,312.02 186.82,312.02 184.88,312.02 184.76,312.02 182.66,312.02 182.35,313.99 180.53,313.99 180.33,313.99 178.31,313.99 178.19,316.89 176.00,316.89 175.99,318.32 173.88,318.32 173.75,323.53 171.68,323.53 171.60,328.00 169.56,328.00 169.24,328.00 167.21,328.00 167.19,330.33 165.23,330.33 164.95,331.75 162.81,331.75 162.49,331.75 160.79,331.75 160.60,334.53 158.45,334.53 158.22,334.53 156.32,334.53 155.96,357.08 154.04,357.08 153.92,363.91 151.83,363.91 151.73,364.52 149.76,364.52 149.57,368.58 147.56,368.58 147.37,368.65 145.21,368.65 145.11,369.69 143.06,369.69 142.98,369.69 140.81,369.69 140.69,369.75 138.72,369.75 138.57,370.56 136.50,370.56 136.34,372.36 134.21,372.36 134.08,374.15 132.04,374.15 131.88,375.65 129.99,375.65 129.79,375.66 127.68,375.66 127.41,376.13 125.47,376.13 125.34,376.13 123.46,376.13 123.14,376.13 121.11,376.13 120.98,376.13 118.92,376.13 118.79,377.80 116.78,377.80 116.58,380.60 114.52,380.60 114.28,381.00 112.28,381.00 112.09,381.00 110.04,381.00 109.86,382.15 107.87,382.15 107.75,383.12 105.64,383.12 105.54,383.15 103.49,383.15 103.36,383.15 101.28,383.15 101.07,387.51 99.01,387.51 98.84,389.36 96.85,389.36 96.78,394.35 94.65,394.35 94.56,394.35 92.56,394.35 92.37,394.35 90.47,394.35 90.20,394.51 88.17,394.51 87.98,396.79 86.03,396.79 85.76,399.32 83.79,399.32 83.50,400.28 81.41,400.28 81.23,400.28 79.23,400.28 79.16,400.28 77.07,400.28 76.95,406.54 74.83,406.54 74.76,408.72 72.66,408.72 72.29,412.16 70.44,412.16 70.14,412.16 68.23,412.16 67.95,412.16 66.08,412.16 65.94,412.23 63.82,412.23 63.58,413.23 61.64,413.23 61.59,414.97 59.41,414.97 59.29,418.26 57.23,418.26 57.08,418.26 55.05,418.26 54.97,418.74 52.83,418.74 52.59,420.26 50.66,420.26 50.60,421.78 48.44,421.78 48.38,421.78 46.26,421.78 46.08,423.88 44.04,423.88 43.89,424.36 41.80,424.36 41.78,424.53 39.62,424.53 39.50,425.20 37.46,425.20 37.37,425.20 35.25,425.20 35.08,425.93 33.07,425.93 32.98,427.75 30.82,427.75 30.79,430.55 28.61,430.55 28.54,431.98 26.46,431.98 26.39,433.17 24.20,433.17 24.20,435.81 22.06,435.81 22.00,437.60 19.84,437.60 19.73,439.97 17.60,439.97 17.60,440.00 16.22,440.00 16.21,440.00 15.46,440.00 15.39,440.00 15.19,440.00 15.19,440.00 15.03,440.00 15.01,440.00 14.98,440.00"/></g>
<path d="M0,440 L440,0" stroke="#5f6b78" stroke-width="1.25" stroke-dasharray="6 4"/>
<g fill="none" stroke="#14508c" stroke-linecap="round" stroke-linejoin="round">
<polyline class="curve" points="14.98,440.00 15.19,440.00 15.19,434.13 16.33,434.13 16.33,433.33 17.28,433.33 17.30,422.91 18.69,422.91 18.69,419.25 22.92,419.25 22.93,412.31 27.12,412.31 27.22,406.15 28.00,406.15 28.03,403.11 42.50,403.11 42.51,400.00 43.03,400.00 43.08,396.72 50.30,396.72 50.55,387.39 57.08,387.39 57.23,378.60 70.73,378.60 70.79,355.00 95.08,355.00 95.30,342.64 129.79,342.64 129.99,324.63 147.76,324.63 147.77,296.74 151.60,296.74 151.73,266.39 166.11,266.39 166.11,264.85 187.45,264.85 187.59,264.00 188.62,264.00 188.64,255.64 205.39,255.64 205.46,233.20 230.90,233.20 230.94,220.00 231.44,220.00 231.45,214.05 234.14,214.05 234.36,202.48 243.85,202.48 244.21,200.00 244.67,200.00 244.70,197.70 265.63,197.70 265.68,190.27 268.07,190.27 268.09,180.22 304.22,180.22 304.30,175.47 318.28,175.47 318.28,153.92 347.25,153.92 347.26,146.67 347.43,146.67 347.47,141.94 370.00,141.94 370.00,140.80 370.52,140.80 370.57,138.90 379.73,138.90 379.75,131.13 385.80,131.13 385.82,125.71 386.53,125.71 386.56,121.38 398.82,121.38 398.83,114.66 403.97,114.66 403.97,114.07 407.65,114.07 407.67,110.00 408.60,110.00" stroke-width="1.25"/>
<g stroke-width="5.00"><path class="pool" d="M14.98,440.00 15.19,440.00"><title>Predicted 3.4% to 3.45%, recalled 0% (0 of 12)</title></path>
<path class="pool" d="M15.19,434.13 16.33,434.13"><title>Predicted 3.45% to 3.71%, recalled 1.33% (1 of 75)</title></path>
<path class="pool" d="M16.33,433.33 17.28,433.33"><title>Predicted 3.71% to 3.93%, recalled 1.52% (1 of 66)</title></path>
<path class="pool" d="M17.30,422.91 18.69,422.91"><title>Predicted 3.93% to 4.25%, recalled 3.88% (4 of 103)</title></path>
<path class="pool" d="M18.69,419.25 22.92,419.25"><title>Predicted 4.25% to 5.21%, recalled 4.72% (10 of 212)</title></path>
<path class="pool" d="M22.93,412.31 27.12,412.31"><title>Predicted 5.21% to 6.16%, recalled 6.29% (9 of 143)</title></path>
<path class="pool" d="M27.22,406.15 28.00,406.15"><title>Predicted 6.19% to 6.36%, recalled 7.69% (2 of 26)</title></path>
<path class="pool" d="M28.03,403.11 42.50,403.11"><title>Predicted 6.37% to 9.66%, recalled 8.39% (27 of 322)</title></path>
<path class="pool" d="M42.51,400.00 43.03,400.00"><title>Predicted 9.66% to 9.78%, recalled 9.09% (1 of 11)</title></path>
<path class="pool" d="M43.08,396.72 50.30,396.72"><title>Predicted 9.79% to 11.43%, recalled 9.84% (12 of 122)</title></path>
<path class="pool" d="M50.55,387.39 57.08,387.39"><title>Predicted 11.49% to 12.97%, recalled 11.96% (11 of 92)</title></path>
<path class="pool" d="M57.23,378.60 70.73,378.60"><title>Predicted 13.01% to 16.08%, recalled 13.95% (24 of 172)</title></path>
<path class="pool" d="M70.79,355.00 95.08,355.00"><title>Predicted 16.09% to 21.61%, recalled 19.32% (51 of 264)</title></path>
<path class="pool" d="M95.30,342.64 129.79,342.64"><title>Predicted 21.66% to 29.5%, recalled 22.13% (77 of 348)</title></path>
<path class="pool" d="M129.99,324.63 147.76,324.63"><title>Predicted 29.54% to 33.58%, recalled 26.22% (43 of 164)</title></path>
<path class="pool" d="M147.77,296.74 151.60,296.74"><title>Predicted 33.58% to 34.45%, recalled 32.56% (14 of 43)</title></path>
<path class="pool" d="M151.73,266.39 166.11,266.39"><title>Predicted 34.49% to 37.75%, recalled 39.46% (58 of 147)</title></path>
<path class="pool" d="M166.11,264.85 187.45,264.85"><title>Predicted 37.75% to 42.6%, recalled 39.81% (82 of 206)</title></path>
<path class="pool" d="M187.59,264.00 188.62,264.00"><title>Predicted 42.63% to 42.87%, recalled 40% (4 of 10)</title></path>
<path class="pool" d="M188.64,255.64 205.39,255.64"><title>Predicted 42.87% to 46.68%, recalled 41.9% (75 of 179)</title></path>
<path class="pool" d="M205.46,233.20 230.90,233.20"><title>Predicted 46.7% to 52.48%, recalled 47% (141 of 300)</title></path>
<path class="pool" d="M230.94,220.00 231.44,220.00"><title>Predicted 52.49% to 52.6%, recalled 50% (7 of 14)</title></path>
<path class="pool" d="M231.45,214.05 234.14,214.05"><title>Predicted 52.6% to 53.21%, recalled 51.35% (19 of 37)</title></path>
<path class="pool" d="M234.36,202.48 243.85,202.48"><title>Predicted 53.26% to 55.42%, recalled 53.98% (61 of 113)</title></path>
<path class="pool" d="M244.21,200.00 244.67,200.00"><title>Predicted 55.5% to 55.61%, recalled 54.55% (6 of 11)</title></path>
<path class="pool" d="M244.70,197.70 265.63,197.70"><title>Predicted 55.61% to 60.37%, recalled 55.07% (163 of 296)</title></path>
<path class="pool" d="M265.68,190.27 268.07,190.27"><title>Predicted 60.38% to 60.93%, recalled 56.76% (21 of 37)</title></path>
<path class="pool" d="M268.09,180.22 304.22,180.22"><title>Predicted 60.93% to 69.14%, recalled 59.04% (382 of 647)</title></path>
<path class="pool" d="M304.30,175.47 318.28,175.47"><title>Predicted 69.16% to 72.34%, recalled 60.12% (199 of 331)</title></path>
<path class="pool" d="M318.28,153.92 347.25,153.92"><title>Predicted 72.34% to 78.92%, recalled 65.02% (526 of 809)</title></path>
<path class="pool" d="M347.26,146.67 347.43,146.67"><title>Predicted 78.92% to 78.96%, recalled 66.67% (6 of 9)</title></path>
<path class="pool" d="M347.47,141.94 370.00,141.94"><title>Predicted 78.97% to 84.09%, recalled 67.74% (630 of 930)</title></path>
<path class="pool" d="M370.00,140.80 370.52,140.80"><title>Predicted 84.09% to 84.21%, recalled 68% (17 of 25)</title></path>
<path class="pool" d="M370.57,138.90 379.73,138.90"><title>Predicted 84.22% to 86.3%, recalled 68.43% (362 of 529)</title></path>
<path class="pool" d="M379.75,131.13 385.80,131.13"><title>Predicted 86.31% to 87.68%, recalled 70.2% (318 of 453)</title></path>
<path class="pool" d="M385.82,125.71 386.53,125.71"><title>Predicted 87.69% to 87.85%, recalled 71.43% (35 of 49)</title></path>
<path class="pool" d="M386.56,121.38 398.82,121.38"><title>Predicted 87.85% to 90.64%, recalled 72.41% (798 of 1,102)</title></path>
<path class="pool" d="M398.83,114.66 403.97,114.66"><title>Predicted 90.64% to 91.81%, recalled 73.94% (471 of 637)</title></path>
<path class="pool" d="M403.97,114.07 407.65,114.07"><title>Predicted 91.81% to 92.65%, recalled 74.07% (240 of 324)</title></path>
<path class="pool" d="M407.67,110.00 408.60,110.00"><title>Predicted 92.65% to 92.86%, recalled 75% (6 of 8)</title></path>
</g>
</g>
</g>
</svg>
