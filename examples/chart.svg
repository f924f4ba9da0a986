<svg xmlns="http://www.w3.org/2000/svg" width="1100" height="690" viewBox="0 0 1100 690" role="img" font-family="Helvetica, Arial, sans-serif" font-size="14" fill="#1f2933">
<title>Are the predictions honest?</title>
<rect width="1100" height="690" fill="white"/>
<text x="80" y="44" font-size="26" font-weight="bold">Are the predictions honest?</text>
<g transform="translate(80 74)" font-size="13">
<path d="M2,0 h24" stroke="#14508c" stroke-width="5.00" stroke-linecap="round"/>
<text x="36" y="4">Recall in each pool</text>
<path d="M190,0 h28" stroke="#5f6b78" stroke-width="1.25" stroke-dasharray="6 4"/>
<text x="226" y="4">Ideal</text>
<rect x="292" y="-7" width="28" height="14" fill="#7fb2e0" opacity="0.55"/>
<text x="328" y="4">95% band for the whole curve</text>
<rect x="540" y="-7" width="28" height="14" fill="#c2381f" opacity="0.45"/>
<text x="576" y="4">Overconfident: the whole band is below the ideal</text>
</g>
<text x="1060" y="44" font-size="12" text-anchor="end" fill="#5f6b78">Seed 1</text>
<g class="short" transform="translate(80 180)">
<text y="-54" font-size="18" font-weight="bold">Short gaps: under 7 days</text>
<text y="-33" fill="#5f6b78">10,622 answers in 47 pools</text>
<g font-size="12" fill="#5f6b78"><path d="M0,0 V440 M0,0 H440" stroke="#e3e7eb"/>
<text x="0" y="458" text-anchor="middle">0%</text>
<text x="-8" y="444" text-anchor="end">0%</text>
<path d="M88,0 V440 M0,88 H440" stroke="#e3e7eb"/>
<text x="88" y="458" text-anchor="middle">20%</text>
<text x="-8" y="356" text-anchor="end">20%</text>
<path d="M176,0 V440 M0,176 H440" stroke="#e3e7eb"/>
<text x="176" y="458" text-anchor="middle">40%</text>
<text x="-8" y="268" text-anchor="end">40%</text>
<path d="M264,0 V440 M0,264 H440" stroke="#e3e7eb"/>
<text x="264" y="458" text-anchor="middle">60%</text>
<text x="-8" y="180" text-anchor="end">60%</text>
<path d="M352,0 V440 M0,352 H440" stroke="#e3e7eb"/>
<text x="352" y="458" text-anchor="middle">80%</text>
<text x="-8" y="92" text-anchor="end">80%</text>
<path d="M440,0 V440 M0,440 H440" stroke="#e3e7eb"/>
<text x="440" y="458" text-anchor="middle">100%</text>
<text x="-8" y="4" text-anchor="end">100%</text>
</g>
<text x="220" y="480" text-anchor="middle">Predicted chance of remembering</text>
<text transform="translate(-48 220) rotate(-90)" text-anchor="middle">Actually recalled</text>
<text y="-14" fill="#5f6b78">No range is clearly overconfident</text>

<g class="band" fill="#7fb2e0" opacity="0.55"><polygon points="22.56,372.77 24.03,372.77 24.50,369.49 26.18,369.49 26.65,365.64 28.58,365.64 28.65,362.37 30.67,362.37 30.89,355.30 32.99,355.30 33.02,354.02 35.09,354.02 35.32,351.42 37.07,351.42 37.55,348.89 39.55,348.89 39.71,346.35 41.61,346.35 41.98,343.22 43.98,343.22 44.04,339.18 46.15,339.18 46.22,337.12 48.29,337.12 48.42,333.70 50.24,333.70 50.75,333.06 52.72,333.06 52.87,332.02 54.82,332.02 55.04,329.33 57.19,329.33 57.41,328.72 58.94,328.72 59.43,328.72 61.46,328.72 61.61,328.72 63.48,328.72 63.97,328.72 65.71,328.72 66.09,328.72 68.08,328.72 68.37,328.72 70.27,328.72 70.61,328.72 72.41,328.72 72.94,328.13 74.73,328.13 75.47,326.54 76.99,326.54 77.06,324.09 79.15,324.09 79.21,312.28 81.39,312.28 81.41,310.18 83.58,310.18 83.63,304.28 85.75,304.28 85.80,298.53 87.97,298.53 88.04,296.07 90.18,296.07 90.21,295.41 92.38,295.41 92.47,294.28 94.50,294.28 94.62,293.69 96.77,293.69 96.86,291.25 98.90,291.25 99.06,287.09 101.19,287.09 101.28,287.09 103.39,287.09 103.42,282.46 105.50,282.46 105.74,278.90 107.67,278.90 107.95,275.82 109.89,275.82 110.02,275.29 112.19,275.29 112.21,272.22 114.29,272.22 114.43,271.47 116.57,271.47 116.72,268.53 118.78,268.53 118.86,268.53 120.83,268.53 121.15,266.45 123.16,266.45 123.36,266.18 125.40,266.18 125.44,265.90 127.44,265.90 127.61,263.12 129.78,263.12 129.82,257.85 131.99,257.85 132.16,253.62 134.18,253.62 134.39,248.41 136.30,248.41 136.69,246.33 138.56,246.33 138.65,244.43 140.78,244.43 140.96,243.58 142.96,243.58 143.02,242.00 145.18,242.00 145.24,241.34 147.34,241.34 147.48,240.17 149.06,240.17 149.60,240.15 151.71,240.15 151.85,236.99 153.99,236.99 154.02,236.99 156.16,236.99 156.53,233.07 158.37,233.07 158.53,229.23 160.59,229.23 160.66,228.12 162.52,228.12 162.87,226.66 164.96,226.66 165.08,226.05 167.17,226.05 167.31,225.83 169.40,225.83 169.46,221.98 171.54,221.98 171.61,221.98 173.79,221.98 174.03,221.98 175.97,221.98 176.04,219.64 178.19,219.64 178.21,215.49 180.28,215.49 180.54,214.46 182.49,214.46 182.68,213.21 184.68,213.21 184.84,209.42 186.91,209.42 187.08,201.07 189.07,201.07 189.42,196.81 191.24,196.81 191.53,191.85 193.51,191.85 193.76,191.85 195.76,191.85 195.94,191.85 197.97,191.85 198.07,186.69 200.08,186.69 200.24,173.62 202.34,173.62 202.41,169.28 204.56,169.28 204.69,168.48 206.38,168.48 207.02,164.33 208.96,164.33 209.05,163.02 211.02,163.02 211.31,161.43 213.27,161.43 213.45,157.98 215.48,157.98 215.62,157.98 217.80,157.98 217.97,157.98 219.84,157.98 220.05,157.86 222.02,157.86 222.21,157.86 224.39,157.86 224.49,157.07 226.58,157.07 226.70,155.81 228.78,155.81 228.94,153.42 230.67,153.42 231.12,152.92 232.95,152.92 233.52,146.59 235.29,146.59 235.41,146.59 237.47,146.59 237.70,146.31 239.74,146.31 239.98,139.75 241.90,139.75 242.00,135.76 244.20,135.76 244.23,132.51 246.37,132.51 246.42,130.55 248.38,130.55 248.61,130.55 250.75,130.55 250.81,124.54 252.96,124.54 253.20,124.54 255.05,124.54 255.25,121.76 257.39,121.76 257.41,118.88 259.59,118.88 259.94,115.74 261.76,115.74 261.83,110.70 264.00,110.70 264.16,108.64 266.16,108.64 266.40,105.83 268.39,105.83 268.83,104.06 270.60,104.06 270.66,102.26 272.64,102.26 272.85,100.01 274.98,100.01 275.01,100.01 277.15,100.01 277.21,100.01 279.40,100.01 279.44,97.98 281.37,97.98 281.60,95.51 283.71,95.51 283.80,94.77 285.97,94.77 286.12,93.83 287.95,93.83 288.21,91.90 290.37,91.90 290.42,90.24 292.55,90.24 292.64,89.58 294.80,89.58 294.80,87.31 296.98,87.31 297.10,87.17 299.05,87.17 299.21,86.56 301.39,86.56 301.43,86.56 303.56,86.56 303.67,85.99 305.78,85.99 305.80,85.99 307.95,85.99 308.16,85.20 310.20,85.20 310.23,84.11 312.37,84.11 312.45,84.05 314.58,84.05 314.66,83.12 316.70,83.12 316.81,83.12 318.99,83.12 319.00,79.40 321.17,79.40 321.27,76.26 323.36,76.26 323.40,73.88 325.58,73.88 325.69,73.88 327.79,73.88 327.81,72.14 329.94,72.14 330.21,69.83 332.19,69.83 332.21,69.03 334.38,69.03 334.45,68.20 336.53,68.20 336.64,68.20 338.78,68.20 338.86,68.20 340.99,68.20 341.00,64.86 343.18,64.86 343.20,63.28 345.30,63.28 345.40,62.05 347.57,62.05 347.63,59.94 349.77,59.94 349.83,59.23 351.99,59.23 352.01,59.23 354.17,59.23 354.21,59.23 356.40,59.23 356.42,57.93 358.59,57.93 358.61,53.03 360.80,53.03 360.81,52.02 362.98,52.02 363.01,50.87 365.19,50.87 365.22,48.30 367.39,48.30 367.40,45.82 369.58,45.82 369.70,44.59 371.80,44.59 371.81,40.73 373.98,40.73 374.00,38.92 376.20,38.92 376.20,37.83 378.37,37.83 378.40,36.37 380.57,36.37 380.62,35.11 382.79,35.11 382.82,35.11 385.00,35.11 385.01,33.67 387.15,33.67 387.22,32.15 389.39,32.15 389.40,31.17 391.59,31.17 391.62,30.93 393.78,30.93 393.80,29.37 395.94,29.37 395.94,29.37 395.99,29.37 396.01,26.45 398.19,26.45 398.22,22.01 400.22,22.01 400.23,22.01 400.40,22.01 400.41,19.67 402.30,19.67 402.31,19.41 402.60,19.41 402.60,18.90 404.50,18.90 404.50,18.90 404.80,18.90 404.81,18.11 406.51,18.11 406.51,18.02 406.97,18.02 407.00,17.75 408.58,17.75 408.58,16.88 409.19,16.88 409.20,15.60 410.55,15.60 410.58,15.60 411.39,15.60 411.41,14.83 413.01,14.83 413.03,14.58 413.60,14.58 413.60,11.48 415.12,11.48 415.13,9.62 415.80,9.62 415.81,6.29 417.64,6.29 417.66,4.48 417.99,4.48 418.01,0.61 419.65,0.61 419.66,0.15 420.20,0.15 420.23,0.00 421.59,0.00 421.60,0.00 421.79,0.00 421.79,35.05 421.60,35.05 421.59,37.41 420.23,37.41 420.20,38.06 419.66,38.06 419.65,39.26 418.01,39.26 417.99,39.33 417.66,39.33 417.64,40.54 415.81,40.54 415.80,40.66 415.13,40.66 415.12,41.20 413.60,41.20 413.60,41.46 413.03,41.46 413.01,43.04 411.41,43.04 411.39,45.55 410.58,45.55 410.55,47.32 409.20,47.32 409.19,47.74 408.58,47.74 408.58,52.77 407.00,52.77 406.97,55.77 406.51,55.77 406.51,57.56 404.81,57.56 404.80,59.09 404.50,59.09 404.50,62.37 402.60,62.37 402.60,62.55 402.31,62.55 402.30,63.04 400.41,63.04 400.40,63.64 400.23,63.64 400.22,65.11 398.22,65.11 398.19,66.43 396.01,66.43 395.99,66.62 395.94,66.62 395.94,69.84 393.80,69.84 393.78,75.68 391.62,75.68 391.59,79.56 389.40,79.56 389.39,83.16 387.22,83.16 387.15,85.41 385.01,85.41 385.00,93.88 382.82,93.88 382.79,96.27 380.62,96.27 380.57,98.12 378.40,98.12 378.37,103.10 376.20,103.10 376.20,103.65 374.00,103.65 373.98,105.68 371.81,105.68 371.80,109.02 369.70,109.02 369.58,111.13 367.40,111.13 367.39,112.08 365.22,112.08 365.19,114.84 363.01,114.84 362.98,117.37 360.81,117.37 360.80,117.37 358.61,117.37 358.59,117.37 356.42,117.37 356.40,120.88 354.21,120.88 354.17,126.37 352.01,126.37 351.99,129.27 349.83,129.27 349.77,130.88 347.63,130.88 347.57,132.33 345.40,132.33 345.30,133.72 343.20,133.72 343.18,133.72 341.00,133.72 340.99,135.32 338.86,135.32 338.78,139.40 336.64,139.40 336.53,141.99 334.45,141.99 334.38,144.18 332.21,144.18 332.19,144.90 330.21,144.90 329.94,145.14 327.81,145.14 327.79,149.30 325.69,149.30 325.58,151.59 323.40,151.59 323.36,151.59 321.27,151.59 321.17,151.59 319.00,151.59 318.99,151.59 316.81,151.59 316.70,152.62 314.66,152.62 314.58,157.44 312.45,157.44 312.37,161.06 310.23,161.06 310.20,161.93 308.16,161.93 307.95,167.92 305.80,167.92 305.78,170.23 303.67,170.23 303.56,175.22 301.43,175.22 301.39,178.48 299.21,178.48 299.05,181.21 297.10,181.21 296.98,184.68 294.80,184.68 294.80,187.42 292.64,187.42 292.55,191.28 290.42,191.28 290.37,192.91 288.21,192.91 287.95,193.94 286.12,193.94 285.97,202.15 283.80,202.15 283.71,202.20 281.60,202.20 281.37,202.20 279.44,202.20 279.40,211.34 277.21,211.34 277.15,217.08 275.01,217.08 274.98,220.19 272.85,220.19 272.64,223.08 270.66,223.08 270.60,225.69 268.83,225.69 268.39,229.05 266.40,229.05 266.16,232.54 264.16,232.54 264.00,232.54 261.83,232.54 261.76,233.11 259.94,233.11 259.59,233.11 257.41,233.11 257.39,234.53 255.25,234.53 255.05,239.55 253.20,239.55 252.96,239.55 250.81,239.55 250.75,244.30 248.61,244.30 248.38,248.72 246.42,248.72 246.37,251.38 244.23,251.38 244.20,251.38 242.00,251.38 241.90,251.38 239.98,251.38 239.74,253.23 237.70,253.23 237.47,259.09 235.41,259.09 235.29,259.09 233.52,259.09 232.95,259.09 231.12,259.09 230.67,259.09 228.94,259.09 228.78,260.77 226.70,260.77 226.58,269.33 224.49,269.33 224.39,275.18 222.21,275.18 222.02,279.02 220.05,279.02 219.84,294.81 217.97,294.81 217.80,298.61 215.62,298.61 215.48,299.33 213.45,299.33 213.27,303.92 211.31,303.92 211.02,306.38 209.05,306.38 208.96,306.38 207.02,306.38 206.38,308.51 204.69,308.51 204.56,309.18 202.41,309.18 202.34,309.96 200.24,309.96 200.08,310.79 198.07,310.79 197.97,312.11 195.94,312.11 195.76,317.68 193.76,317.68 193.51,318.27 191.53,318.27 191.24,319.44 189.42,319.44 189.07,319.44 187.08,319.44 186.91,322.08 184.84,322.08 184.68,322.39 182.68,322.39 182.49,325.20 180.54,325.20 180.28,326.42 178.21,326.42 178.19,326.42 176.04,326.42 175.97,330.12 174.03,330.12 173.79,335.40 171.61,335.40 171.54,336.84 169.46,336.84 169.40,339.04 167.31,339.04 167.17,342.12 165.08,342.12 164.96,344.65 162.87,344.65 162.52,345.58 160.66,345.58 160.59,345.58 158.53,345.58 158.37,345.58 156.53,345.58 156.16,348.11 154.02,348.11 153.99,348.11 151.85,348.11 151.71,352.48 149.60,352.48 149.06,352.48 147.48,352.48 147.34,355.56 145.24,355.56 145.18,356.28 143.02,356.28 142.96,356.62 140.96,356.62 140.78,358.14 138.65,358.14 138.56,358.91 136.69,358.91 136.30,358.91 134.39,358.91 134.18,358.91 132.16,358.91 131.99,358.91 129.82,358.91 129.78,358.93 127.61,358.93 127.44,361.87 125.44,361.87 125.40,363.93 123.36,363.93 123.16,365.10 121.15,365.10 120.83,367.65 118.86,367.65 118.78,369.72 116.72,369.72 116.57,373.07 114.43,373.07 114.29,373.77 112.21,373.77 112.19,375.65 110.02,375.65 109.89,376.34 107.95,376.34 107.67,378.34 105.74,378.34 105.50,378.34 103.42,378.34 103.39,380.96 101.28,380.96 101.19,381.54 99.06,381.54 98.90,382.57 96.86,382.57 96.77,386.06 94.62,386.06 94.50,387.67 92.47,387.67 92.38,390.88 90.21,390.88 90.18,391.83 88.04,391.83 87.97,391.83 85.80,391.83 85.75,391.83 83.63,391.83 83.58,393.44 81.41,393.44 81.39,393.44 79.21,393.44 79.15,401.78 77.06,401.78 76.99,401.93 75.47,401.93 74.73,401.93 72.94,401.93 72.41,401.93 70.61,401.93 70.27,405.59 68.37,405.59 68.08,407.20 66.09,407.20 65.71,407.59 63.97,407.59 63.48,411.79 61.61,411.79 61.46,420.37 59.43,420.37 58.94,422.29 57.41,422.29 57.19,423.97 55.04,423.97 54.82,426.03 52.87,426.03 52.72,429.14 50.75,429.14 50.24,429.14 48.42,429.14 48.29,429.19 46.22,429.19 46.15,430.39 44.04,430.39 43.98,432.38 41.98,432.38 41.61,433.85 39.71,433.85 39.55,434.50 37.55,434.50 37.07,436.06 35.32,436.06 35.09,439.18 33.02,439.18 32.99,439.59 30.89,439.59 30.67,439.91 28.65,439.91 28.58,440.00 26.65,440.00 26.18,440.00 24.50,440.00 24.03,440.00 22.56,440.00"/></g>
<path d="M0,440 L440,0" stroke="#5f6b78" stroke-width="1.25" stroke-dasharray="6 4"/>
<g fill="none" stroke="#14508c" stroke-linecap="round" stroke-linejoin="round">
<polyline class="curve" points="22.56,440.00 22.66,440.00 22.69,421.67 28.11,421.67 28.20,420.87 30.38,420.87 30.58,413.33 33.09,413.33 33.15,403.33 33.97,403.33 33.98,402.35 50.75,402.35 51.18,388.24 52.46,388.24 52.46,383.23 58.60,383.23 58.74,363.64 89.40,363.64 89.40,342.22 91.06,342.22 91.09,335.65 106.77,335.65 106.77,331.51 112.51,331.51 112.56,330.00 114.14,330.00 114.14,321.47 135.84,321.47 135.92,311.90 144.20,311.90 144.21,310.59 145.62,310.59 145.98,300.43 163.67,300.43 163.75,269.77 190.76,269.77 190.96,261.25 193.81,261.25 194.15,259.76 209.27,259.76 209.40,223.19 215.37,223.19 215.48,220.00 215.63,220.00 216.01,202.35 244.57,202.35 244.58,185.26 264.00,185.26 264.16,160.00 270.43,160.00 270.44,153.04 284.48,153.04 284.50,131.80 296.48,131.80 296.55,115.22 325.21,115.22 325.21,109.01 333.25,109.01 333.25,98.69 343.92,98.69 343.92,94.12 349.50,94.12 349.51,91.67 350.03,91.67 350.06,85.11 363.53,85.11 363.58,78.91 367.86,78.91 367.87,74.26 376.48,74.26 376.51,67.69 376.71,67.69 376.76,67.38 381.87,67.38 381.90,50.07 388.15,50.07 388.15,46.61 397.10,46.61 397.12,44.98 402.25,44.98 402.25,37.97 403.92,37.97 403.93,28.14 415.54,28.14 415.55,25.25 418.55,25.25 418.55,23.91 419.25,23.91 419.25,12.72 420.51,12.72 420.52,6.72 421.36,6.72 421.37,0.00 421.79,0.00" stroke-width="1.25"/>
<g stroke-width="5.00"><path class="pool" d="M22.56,440.00 22.66,440.00"><title>Predicted 5.13% to 5.15%, recalled 0% (0 of 6)</title></path>
<path class="pool" d="M22.69,421.67 28.11,421.67"><title>Predicted 5.16% to 6.39%, recalled 4.17% (2 of 48)</title></path>
<path class="pool" d="M28.20,420.87 30.38,420.87"><title>Predicted 6.41% to 6.91%, recalled 4.35% (1 of 23)</title></path>
<path class="pool" d="M30.58,413.33 33.09,413.33"><title>Predicted 6.95% to 7.52%, recalled 6.06% (2 of 33)</title></path>
<path class="pool" d="M33.15,403.33 33.97,403.33"><title>Predicted 7.53% to 7.72%, recalled 8.33% (1 of 12)</title></path>
<path class="pool" d="M33.98,402.35 50.75,402.35"><title>Predicted 7.72% to 11.53%, recalled 8.56% (16 of 187)</title></path>
<path class="pool" d="M51.18,388.24 52.46,388.24"><title>Predicted 11.63% to 11.92%, recalled 11.76% (2 of 17)</title></path>
<path class="pool" d="M52.46,383.23 58.60,383.23"><title>Predicted 11.92% to 13.32%, recalled 12.9% (8 of 62)</title></path>
<path class="pool" d="M58.74,363.64 89.40,363.64"><title>Predicted 13.35% to 20.32%, recalled 17.36% (84 of 484)</title></path>
<path class="pool" d="M89.40,342.22 91.06,342.22"><title>Predicted 20.32% to 20.69%, recalled 22.22% (6 of 27)</title></path>
<path class="pool" d="M91.09,335.65 106.77,335.65"><title>Predicted 20.7% to 24.27%, recalled 23.72% (60 of 253)</title></path>
<path class="pool" d="M106.77,331.51 112.51,331.51"><title>Predicted 24.27% to 25.57%, recalled 24.66% (18 of 73)</title></path>
<path class="pool" d="M112.56,330.00 114.14,330.00"><title>Predicted 25.58% to 25.94%, recalled 25% (4 of 16)</title></path>
<path class="pool" d="M114.14,321.47 135.84,321.47"><title>Predicted 25.94% to 30.87%, recalled 26.94% (66 of 245)</title></path>
<path class="pool" d="M135.92,311.90 144.20,311.90"><title>Predicted 30.89% to 32.77%, recalled 29.11% (23 of 79)</title></path>
<path class="pool" d="M144.21,310.59 145.62,310.59"><title>Predicted 32.78% to 33.1%, recalled 29.41% (5 of 17)</title></path>
<path class="pool" d="M145.98,300.43 163.67,300.43"><title>Predicted 33.18% to 37.2%, recalled 31.72% (59 of 186)</title></path>
<path class="pool" d="M163.75,269.77 190.76,269.77"><title>Predicted 37.22% to 43.35%, recalled 38.69% (118 of 305)</title></path>
<path class="pool" d="M190.96,261.25 193.81,261.25"><title>Predicted 43.4% to 44.05%, recalled 40.63% (13 of 32)</title></path>
<path class="pool" d="M194.15,259.76 209.27,259.76"><title>Predicted 44.13% to 47.56%, recalled 40.96% (68 of 166)</title></path>
<path class="pool" d="M209.40,223.19 215.37,223.19"><title>Predicted 47.59% to 48.95%, recalled 49.28% (34 of 69)</title></path>
<path class="pool" d="M215.48,220.00 215.63,220.00"><title>Predicted 48.97% to 49.01%, recalled 50% (2 of 4)</title></path>
<path class="pool" d="M216.01,202.35 244.57,202.35"><title>Predicted 49.09% to 55.58%, recalled 54.01% (175 of 324)</title></path>
<path class="pool" d="M244.58,185.26 264.00,185.26"><title>Predicted 55.59% to 60%, recalled 57.89% (154 of 266)</title></path>
<path class="pool" d="M264.16,160.00 270.43,160.00"><title>Predicted 60.04% to 61.46%, recalled 63.64% (70 of 110)</title></path>
<path class="pool" d="M270.44,153.04 284.48,153.04"><title>Predicted 61.46% to 64.65%, recalled 65.22% (150 of 230)</title></path>
<path class="pool" d="M284.50,131.80 296.48,131.80"><title>Predicted 64.66% to 67.38%, recalled 70.05% (152 of 217)</title></path>
<path class="pool" d="M296.55,115.22 325.21,115.22"><title>Predicted 67.4% to 73.91%, recalled 73.81% (451 of 611)</title></path>
<path class="pool" d="M325.21,109.01 333.25,109.01"><title>Predicted 73.91% to 75.74%, recalled 75.23% (167 of 222)</title></path>
<path class="pool" d="M333.25,98.69 343.92,98.69"><title>Predicted 75.74% to 78.16%, recalled 77.57% (249 of 321)</title></path>
<path class="pool" d="M343.92,94.12 349.50,94.12"><title>Predicted 78.16% to 79.43%, recalled 78.61% (147 of 187)</title></path>
<path class="pool" d="M349.51,91.67 350.03,91.67"><title>Predicted 79.43% to 79.55%, recalled 79.17% (19 of 24)</title></path>
<path class="pool" d="M350.06,85.11 363.53,85.11"><title>Predicted 79.56% to 82.62%, recalled 80.66% (417 of 517)</title></path>
<path class="pool" d="M363.58,78.91 367.86,78.91"><title>Predicted 82.63% to 83.6%, recalled 82.07% (151 of 184)</title></path>
<path class="pool" d="M367.87,74.26 376.48,74.26"><title>Predicted 83.61% to 85.56%, recalled 83.12% (330 of 397)</title></path>
<path class="pool" d="M376.51,67.69 376.71,67.69"><title>Predicted 85.57% to 85.62%, recalled 84.62% (11 of 13)</title></path>
<path class="pool" d="M376.76,67.38 381.87,67.38"><title>Predicted 85.63% to 86.79%, recalled 84.69% (271 of 320)</title></path>
<path class="pool" d="M381.90,50.07 388.15,50.07"><title>Predicted 86.8% to 88.22%, recalled 88.62% (366 of 413)</title></path>
<path class="pool" d="M388.15,46.61 397.10,46.61"><title>Predicted 88.22% to 90.25%, recalled 89.41% (692 of 774)</title></path>
<path class="pool" d="M397.12,44.98 402.25,44.98"><title>Predicted 90.25% to 91.42%, recalled 89.78% (483 of 538)</title></path>
<path class="pool" d="M402.25,37.97 403.92,37.97"><title>Predicted 91.42% to 91.8%, recalled 91.37% (180 of 197)</title></path>
<path class="pool" d="M403.93,28.14 415.54,28.14"><title>Predicted 91.8% to 94.44%, recalled 93.6% (1,478 of 1,579)</title></path>
<path class="pool" d="M415.55,25.25 418.55,25.25"><title>Predicted 94.44% to 95.12%, recalled 94.26% (345 of 366)</title></path>
<path class="pool" d="M418.55,23.91 419.25,23.91"><title>Predicted 95.12% to 95.28%, recalled 94.57% (87 of 92)</title></path>
<path class="pool" d="M419.25,12.72 420.51,12.72"><title>Predicted 95.28% to 95.57%, recalled 97.11% (168 of 173)</title></path>
<path class="pool" d="M420.52,6.72 421.36,6.72"><title>Predicted 95.57% to 95.76%, recalled 98.47% (129 of 131)</title></path>
<path class="pool" d="M421.37,0.00 421.79,0.00"><title>Predicted 95.77% to 95.86%, recalled 100% (72 of 72)</title></path>
</g>
</g>
</g><g class="long" transform="translate(620 180)">
<text y="-54" font-size="18" font-weight="bold">Long gaps: 7 days or more</text>
<text y="-33" fill="#5f6b78">9,378 answers in 40 pools</text>
<g font-size="12" fill="#5f6b78"><path d="M0,0 V440 M0,0 H440" stroke="#e3e7eb"/>
<text x="0" y="458" text-anchor="middle">0%</text>
<text x="-8" y="444" text-anchor="end">0%</text>
<path d="M88,0 V440 M0,88 H440" stroke="#e3e7eb"/>
<text x="88" y="458" text-anchor="middle">20%</text>
<text x="-8" y="356" text-anchor="end">20%</text>
<path d="M176,0 V440 M0,176 H440" stroke="#e3e7eb"/>
<text x="176" y="458" text-anchor="middle">40%</text>
<text x="-8" y="268" text-anchor="end">40%</text>
<path d="M264,0 V440 M0,264 H440" stroke="#e3e7eb"/>
<text x="264" y="458" text-anchor="middle">60%</text>
<text x="-8" y="180" text-anchor="end">60%</text>
<path d="M352,0 V440 M0,352 H440" stroke="#e3e7eb"/>
<text x="352" y="458" text-anchor="middle">80%</text>
<text x="-8" y="92" text-anchor="end">80%</text>
<path d="M440,0 V440 M0,440 H440" stroke="#e3e7eb"/>
<text x="440" y="458" text-anchor="middle">100%</text>
<text x="-8" y="4" text-anchor="end">100%</text>
</g>
<text x="220" y="480" text-anchor="middle">Predicted chance of remembering</text>
<text transform="translate(-48 220) rotate(-90)" text-anchor="middle">Actually recalled</text>
<text y="-14" fill="#c2381f">Overconfident at 69.5% to 92.49%</text>
<g class="overconfident" fill="#c2381f"><title>Overconfident at 69.5% to 92.49%</title>
<g opacity="0.1"><rect x="305.82" y="0.00" width="101.12" height="440.00"/></g>
<g opacity="0.4"><polygon points="305.82,134.87 307.95,134.87 308.04,134.87 310.19,134.87 310.29,134.87 312.40,134.87 312.47,132.36 314.48,132.36 314.60,128.61 316.77,128.61 316.83,127.55 318.99,127.55 319.01,127.55 321.12,127.55 321.27,127.55 323.31,127.55 323.40,126.92 325.58,126.92 325.60,126.77 327.79,126.77 327.82,126.58 329.98,126.58 330.08,125.90 332.19,125.90 332.22,125.75 334.27,125.75 334.40,125.47 336.54,125.47 336.62,123.60 338.80,123.60 338.84,123.60 340.98,123.60 341.00,122.61 343.13,122.61 343.31,121.30 345.39,121.30 345.41,119.08 347.59,119.08 347.69,119.08 349.79,119.08 349.90,119.08 351.98,119.08 352.08,119.08 354.15,119.08 354.22,118.02 356.38,118.02 356.41,117.29 358.58,117.29 358.69,116.71 360.78,116.71 360.82,116.57 363.00,116.57 363.01,115.21 365.20,115.21 365.20,113.42 367.37,113.42 367.42,110.44 369.60,110.44 369.61,109.58 371.76,109.58 371.80,109.28 373.99,109.28 374.01,108.78 376.19,108.78 376.21,106.87 378.38,106.87 378.41,105.62 380.58,105.62 380.62,104.11 382.76,104.11 382.80,102.92 385.00,102.92 385.04,101.57 387.19,101.57 387.20,101.57 389.38,101.57 389.41,101.57 391.56,101.57 391.57,101.57 391.60,101.57 391.60,101.51 393.79,101.51 393.83,98.21 395.57,98.21 395.57,97.49 395.98,97.49 396.01,94.89 398.12,94.89 398.14,93.48 398.20,93.48 398.21,92.07 399.97,92.07 399.97,90.21 400.40,90.21 400.40,89.18 401.91,89.18 401.91,86.20 402.60,86.20 402.60,77.19 404.07,77.19 404.07,72.89 404.79,72.89 404.81,40.89 406.94,40.89 406.94,33.06 305.82,134.18"/></g>
</g>
<g class="band" fill="#7fb2e0" opacity="0.55"><polygon points="14.98,401.54 15.39,401.54 15.46,391.83 17.60,391.83 17.60,388.37 19.73,388.37 19.84,382.43 22.00,382.43 22.06,378.35 24.20,378.35 24.20,375.70 26.39,375.70 26.46,371.64 28.54,371.64 28.61,371.64 30.79,371.64 30.82,370.75 32.98,370.75 33.07,368.62 35.08,368.62 35.25,363.45 37.37,363.45 37.46,359.68 39.50,359.68 39.62,352.99 41.78,352.99 41.80,347.99 43.89,347.99 44.04,347.99 46.08,347.99 46.26,340.74 48.38,340.74 48.44,336.70 50.60,336.70 50.66,335.16 52.59,335.16 52.83,333.00 54.97,333.00 55.05,327.02 57.08,327.02 57.23,327.02 59.29,327.02 59.41,326.33 61.59,326.33 61.64,324.81 63.58,324.81 63.82,322.75 65.94,322.75 66.08,320.25 67.95,320.25 68.23,316.78 70.14,316.78 70.44,316.50 72.29,316.50 72.66,316.50 74.76,316.50 74.83,316.50 76.95,316.50 77.07,316.11 79.16,316.11 79.23,313.16 81.23,313.16 81.41,310.93 83.50,310.93 83.79,310.93 85.76,310.93 86.03,308.66 87.98,308.66 88.17,308.66 90.20,308.66 90.47,303.57 92.37,303.57 92.56,300.77 94.56,300.77 94.65,300.64 96.78,300.64 96.85,300.62 98.84,300.62 99.01,300.62 101.07,300.62 101.28,299.86 103.36,299.86 103.49,295.61 105.54,295.61 105.64,292.89 107.75,292.89 107.87,292.89 109.86,292.89 110.04,286.52 112.09,286.52 112.28,284.49 114.28,284.49 114.52,284.49 116.58,284.49 116.78,284.49 118.79,284.49 118.92,284.49 120.98,284.49 121.11,278.00 123.14,278.00 123.46,271.32 125.34,271.32 125.47,263.69 127.41,263.69 127.68,257.59 129.79,257.59 129.99,255.41 131.88,255.41 132.04,253.81 134.08,253.81 134.21,253.81 136.34,253.81 136.50,251.65 138.57,251.65 138.72,238.09 140.69,238.09 140.81,232.87 142.98,232.87 143.06,230.99 145.11,230.99 145.21,227.02 147.37,227.02 147.56,226.45 149.57,226.45 149.76,221.39 151.73,221.39 151.83,221.39 153.92,221.39 154.04,221.39 155.96,221.39 156.32,221.39 158.22,221.39 158.45,221.39 160.60,221.39 160.79,218.56 162.49,218.56 162.81,216.67 164.95,216.67 165.23,215.07 167.19,215.07 167.21,212.82 169.24,212.82 169.56,211.86 171.60,211.86 171.68,211.86 173.75,211.86 173.88,209.62 175.99,209.62 176.00,208.37 178.19,208.37 178.31,207.38 180.33,207.38 180.53,207.38 182.35,207.38 182.66,206.13 184.76,206.13 184.88,202.03 186.82,202.03 187.01,199.38 189.19,199.38 189.23,198.41 191.33,198.41 191.43,195.80 193.36,195.80 193.67,194.04 195.80,194.04 195.80,189.11 197.98,189.11 198.27,189.11 199.99,189.11 200.34,187.77 202.28,187.77 202.64,183.73 204.56,183.73 204.65,183.15 206.79,183.15 206.84,179.65 208.97,179.65 209.06,178.77 211.14,178.77 211.27,178.42 213.35,178.42 213.43,177.29 215.55,177.29 215.74,175.64 217.76,175.64 217.94,172.54 219.98,172.54 220.00,172.54 221.99,172.54 222.37,171.74 224.33,171.74 224.70,168.27 226.58,168.27 226.72,166.78 228.76,166.78 228.83,162.47 230.99,162.47 231.01,162.14 233.18,162.14 233.25,160.66 235.36,160.66 235.62,160.66 237.58,160.66 237.69,160.66 239.80,160.66 239.86,160.00 241.93,160.00 242.01,158.14 243.85,158.14 244.21,158.14 246.39,158.14 246.43,158.14 248.42,158.14 248.73,158.14 250.73,158.14 250.87,158.14 252.97,158.14 253.15,157.05 255.13,157.05 255.33,155.08 257.38,155.08 257.43,155.08 259.59,155.08 259.61,152.37 261.79,152.37 261.83,152.33 263.87,152.33 264.09,150.59 266.14,150.59 266.36,149.85 268.37,149.85 268.45,149.85 270.39,149.85 270.61,149.85 272.67,149.85 272.82,149.52 274.99,149.52 275.08,149.52 277.15,149.52 277.26,149.52 279.39,149.52 279.51,149.52 281.59,149.52 281.68,149.52 283.79,149.52 283.89,146.24 285.97,146.24 286.01,145.92 288.19,145.92 288.22,145.31 290.37,145.31 290.52,142.77 292.58,142.77 292.61,142.77 294.78,142.77 294.82,141.16 296.98,141.16 297.00,138.86 299.18,138.86 299.24,138.32 301.39,138.32 301.40,136.29 303.58,136.29 303.67,134.97 305.53,134.97 305.82,134.87 307.95,134.87 308.04,134.87 310.19,134.87 310.29,134.87 312.40,134.87 312.47,132.36 314.48,132.36 314.60,128.61 316.77,128.61 316.83,127.55 318.99,127.55 319.01,127.55 321.12,127.55 321.27,127.55 323.31,127.55 323.40,126.92 325.58,126.92 325.60,126.77 327.79,126.77 327.82,126.58 329.98,126.58 330.08,125.90 332.19,125.90 332.22,125.75 334.27,125.75 334.40,125.47 336.54,125.47 336.62,123.60 338.80,123.60 338.84,123.60 340.98,123.60 341.00,122.61 343.13,122.61 343.31,121.30 345.39,121.30 345.41,119.08 347.59,119.08 347.69,119.08 349.79,119.08 349.90,119.08 351.98,119.08 352.08,119.08 354.15,119.08 354.22,118.02 356.38,118.02 356.41,117.29 358.58,117.29 358.69,116.71 360.78,116.71 360.82,116.57 363.00,116.57 363.01,115.21 365.20,115.21 365.20,113.42 367.37,113.42 367.42,110.44 369.60,110.44 369.61,109.58 371.76,109.58 371.80,109.28 373.99,109.28 374.01,108.78 376.19,108.78 376.21,106.87 378.38,106.87 378.41,105.62 380.58,105.62 380.62,104.11 382.76,104.11 382.80,102.92 385.00,102.92 385.04,101.57 387.19,101.57 387.20,101.57 389.38,101.57 389.41,101.57 391.56,101.57 391.57,101.57 391.60,101.57 391.60,101.51 393.79,101.51 393.83,98.21 395.57,98.21 395.57,97.49 395.98,97.49 396.01,94.89 398.12,94.89 398.14,93.48 398.20,93.48 398.21,92.07 399.97,92.07 399.97,90.21 400.40,90.21 400.40,89.18 401.91,89.18 401.91,86.20 402.60,86.20 402.60,77.19 404.07,77.19 404.07,72.89 404.79,72.89 404.81,40.89 406.94,40.89 407.07,0.00 408.60,0.00 408.60,136.74 407.07,136.74 406.94,137.47 404.81,137.47 404.79,138.62 404.07,138.62 404.07,139.45 402.60,139.45 402.60,139.77 401.91,139.77 401.91,142.71 400.40,142.71 400.40,142.71 399.97,142.71 399.97,145.49 398.21,145.49 398.20,145.49 398.14,145.49 398.12,146.33 396.01,146.33 395.98,146.67 395.57,146.67 395.57,146.67 393.83,146.67 393.79,148.78 391.60,148.78 391.60,149.39 391.57,149.39 391.56,152.39 389.41,152.39 389.38,156.46 387.20,156.46 387.19,158.18 385.04,158.18 385.00,159.83 382.80,159.83 382.76,161.18 380.62,161.18 380.58,162.01 378.41,162.01 378.38,162.01 376.21,162.01 376.19,164.08 374.01,164.08 373.99,166.93 371.80,166.93 371.76,168.74 369.61,168.74 369.60,168.84 367.42,168.84 367.37,169.87 365.20,169.87 365.20,170.74 363.01,170.74 363.00,172.18 360.82,172.18 360.78,173.92 358.69,173.92 358.58,175.98 356.41,175.98 356.38,175.98 354.22,175.98 354.15,177.57 352.08,177.57 351.98,182.05 349.90,182.05 349.79,186.38 347.69,186.38 347.59,186.38 345.41,186.38 345.39,186.38 343.31,186.38 343.13,186.38 341.00,186.38 340.98,190.02 338.84,190.02 338.80,190.02 336.62,190.02 336.54,191.41 334.40,191.41 334.27,194.17 332.22,194.17 332.19,195.60 330.08,195.60 329.98,196.91 327.82,196.91 327.79,199.32 325.60,199.32 325.58,200.44 323.40,200.44 323.31,201.49 321.27,201.49 321.12,205.68 319.01,205.68 318.99,206.72 316.83,206.72 316.77,206.72 314.60,206.72 314.48,206.72 312.47,206.72 312.40,207.23 310.29,207.23 310.19,210.99 308.04,210.99 307.95,213.70 305.82,213.70 305.53,213.72 303.67,213.72 303.58,213.72 301.40,213.72 301.39,215.72 299.24,215.72 299.18,215.72 297.00,215.72 296.98,215.72 294.82,215.72 294.78,216.63 292.61,216.63 292.58,216.70 290.52,216.70 290.37,218.38 288.22,218.38 288.19,219.88 286.01,219.88 285.97,219.88 283.89,219.88 283.79,219.88 281.68,219.88 281.59,221.82 279.51,221.82 279.39,226.45 277.26,226.45 277.15,228.69 275.08,228.69 274.99,231.33 272.82,231.33 272.67,234.91 270.61,234.91 270.39,238.88 268.45,238.88 268.37,242.00 266.36,242.00 266.14,242.00 264.09,242.00 263.87,244.77 261.83,244.77 261.79,244.77 259.61,244.77 259.59,248.32 257.43,248.32 257.38,248.32 255.33,248.32 255.13,248.32 253.15,248.32 252.97,248.32 250.87,248.32 250.73,254.08 248.73,254.08 248.42,261.64 246.43,261.64 246.39,267.02 244.21,267.02 243.85,267.02 242.01,267.02 241.93,267.02 239.86,267.02 239.80,270.25 237.69,270.25 237.58,275.06 235.62,275.06 235.36,277.32 233.25,277.32 233.18,281.99 231.01,281.99 230.99,281.99 228.83,281.99 228.76,281.99 226.72,281.99 226.58,281.99 224.70,281.99 224.33,283.75 222.37,283.75 221.99,287.23 220.00,287.23 219.98,287.53 217.94,287.53 217.76,288.52 215.74,288.52 215.55,290.89 213.43,290.89 213.35,291.45 211.27,291.45 211.14,295.94 209.06,295.94 208.97,295.94 206.84,295.94 206.79,299.38 204.65,299.38 204.56,299.88 202.64,299.88 202.28,299.88 200.34,299.88 199.99,303.44 198.27,303.44 197.98,303.51 195.80,303.51 195.80,305.96 193.67,305.96 193.36,306.81 191.43,306.81 191.33,310.00 189.23,310.00 189.19,311.96 187.01,311.96 186.82,311.96 184.88,311.96 184.76,311.96 182.66,311.96 182.35,313.92 180.53,313.92 180.33,313.92 178.31,313.92 178.19,316.82 176.00,316.82 175.99,318.25 173.88,318.25 173.75,323.46 171.68,323.46 171.60,327.93 169.56,327.93 169.24,327.93 167.21,327.93 167.19,330.25 165.23,330.25 164.95,331.67 162.81,331.67 162.49,331.67 160.79,331.67 160.60,334.43 158.45,334.43 158.22,334.43 156.32,334.43 155.96,357.02 154.04,357.02 153.92,363.87 151.83,363.87 151.73,364.48 149.76,364.48 149.57,368.54 147.56,368.54 147.37,368.60 145.21,368.60 145.11,369.65 143.06,369.65 142.98,369.65 140.81,369.65 140.69,369.72 138.72,369.72 138.57,370.53 136.50,370.53 136.34,372.33 134.21,372.33 134.08,374.12 132.04,374.12 131.88,375.61 129.99,375.61 129.79,375.62 127.68,375.62 127.41,376.10 125.47,376.10 125.34,376.10 123.46,376.10 123.14,376.10 121.11,376.10 120.98,376.10 118.92,376.10 118.79,377.76 116.78,377.76 116.58,380.56 114.52,380.56 114.28,380.96 112.28,380.96 112.09,380.96 110.04,380.96 109.86,382.11 107.87,382.11 107.75,383.07 105.64,383.07 105.54,383.11 103.49,383.11 103.36,383.11 101.28,383.11 101.07,387.46 99.01,387.46 98.84,389.31 96.85,389.31 96.78,394.31 94.65,394.31 94.56,394.31 92.56,394.31 92.37,394.31 90.47,394.31 90.20,394.46 88.17,394.46 87.98,396.75 86.03,396.75 85.76,399.28 83.79,399.28 83.50,400.24 81.41,400.24 81.23,400.24 79.23,400.24 79.16,400.24 77.07,400.24 76.95,406.51 74.83,406.51 74.76,408.69 72.66,408.69 72.29,412.13 70.44,412.13 70.14,412.13 68.23,412.13 67.95,412.13 66.08,412.13 65.94,412.20 63.82,412.20 63.58,413.19 61.64,413.19 61.59,414.95 59.41,414.95 59.29,418.24 57.23,418.24 57.08,418.24 55.05,418.24 54.97,418.71 52.83,418.71 52.59,420.24 50.66,420.24 50.60,421.76 48.44,421.76 48.38,421.76 46.26,421.76 46.08,423.86 44.04,423.86 43.89,424.34 41.80,424.34 41.78,424.51 39.62,424.51 39.50,425.18 37.46,425.18 37.37,425.18 35.25,425.18 35.08,425.91 33.07,425.91 32.98,427.74 30.82,427.74 30.79,430.54 28.61,430.54 28.54,431.96 26.46,431.96 26.39,433.15 24.20,433.15 24.20,435.80 22.06,435.80 22.00,437.72 19.84,437.72 19.73,439.97 17.60,439.97 17.60,440.00 15.46,440.00 15.39,440.00 14.98,440.00"/></g>
<path d="M0,440 L440,0" stroke="#5f6b78" stroke-width="1.25" stroke-dasharray="6 4"/>
<g fill="none" stroke="#14508c" stroke-linecap="round" stroke-linejoin="round">
<polyline class="curve" points="14.98,440.00 15.19,440.00 15.19,434.13 16.33,434.13 16.33,433.33 17.28,433.33 17.30,422.91 18.69,422.91 18.69,419.25 22.92,419.25 22.93,412.31 27.12,412.31 27.22,406.15 28.00,406.15 28.03,403.11 42.50,403.11 42.51,400.00 43.03,400.00 43.08,396.72 50.30,396.72 50.55,387.39 57.08,387.39 57.23,378.60 70.73,378.60 70.79,355.00 95.08,355.00 95.30,342.64 129.79,342.64 129.99,324.63 147.76,324.63 147.77,296.74 151.60,296.74 151.73,266.39 166.11,266.39 166.11,264.85 187.45,264.85 187.59,264.00 188.62,264.00 188.64,255.64 205.39,255.64 205.46,233.20 230.90,233.20 230.94,220.00 231.44,220.00 231.45,214.05 234.14,214.05 234.36,202.48 243.85,202.48 244.21,200.00 244.67,200.00 244.70,197.70 265.63,197.70 265.68,190.27 268.07,190.27 268.09,180.22 304.22,180.22 304.30,175.47 318.28,175.47 318.28,153.92 347.25,153.92 347.26,146.67 347.43,146.67 347.47,141.94 370.00,141.94 370.00,140.80 370.52,140.80 370.57,138.90 379.73,138.90 379.75,131.13 385.80,131.13 385.82,125.71 386.53,125.71 386.56,121.38 398.82,121.38 398.83,114.66 403.97,114.66 403.97,114.07 407.65,114.07 407.67,110.00 408.60,110.00" stroke-width="1.25"/>
<g stroke-width="5.00"><path class="pool" d="M14.98,440.00 15.19,440.00"><title>Predicted 3.4% to 3.45%, recalled 0% (0 of 12)</title></path>
<path class="pool" d="M15.19,434.13 16.33,434.13"><title>Predicted 3.45% to 3.71%, recalled 1.33% (1 of 75)</title></path>
<path class="pool" d="M16.33,433.33 17.28,433.33"><title>Predicted 3.71% to 3.93%, recalled 1.52% (1 of 66)</title></path>
<path class="pool" d="M17.30,422.91 18.69,422.91"><title>Predicted 3.93% to 4.25%, recalled 3.88% (4 of 103)</title></path>
<path class="pool" d="M18.69,419.25 22.92,419.25"><title>Predicted 4.25% to 5.21%, recalled 4.72% (10 of 212)</title></path>
<path class="pool" d="M22.93,412.31 27.12,412.31"><title>Predicted 5.21% to 6.16%, recalled 6.29% (9 of 143)</title></path>
<path class="pool" d="M27.22,406.15 28.00,406.15"><title>Predicted 6.19% to 6.36%, recalled 7.69% (2 of 26)</title></path>
<path class="pool" d="M28.03,403.11 42.50,403.11"><title>Predicted 6.37% to 9.66%, recalled 8.39% (27 of 322)</title></path>
<path class="pool" d="M42.51,400.00 43.03,400.00"><title>Predicted 9.66% to 9.78%, recalled 9.09% (1 of 11)</title></path>
<path class="pool" d="M43.08,396.72 50.30,396.72"><title>Predicted 9.79% to 11.43%, recalled 9.84% (12 of 122)</title></path>
<path class="pool" d="M50.55,387.39 57.08,387.39"><title>Predicted 11.49% to 12.97%, recalled 11.96% (11 of 92)</title></path>
<path class="pool" d="M57.23,378.60 70.73,378.60"><title>Predicted 13.01% to 16.08%, recalled 13.95% (24 of 172)</title></path>
<path class="pool" d="M70.79,355.00 95.08,355.00"><title>Predicted 16.09% to 21.61%, recalled 19.32% (51 of 264)</title></path>
<path class="pool" d="M95.30,342.64 129.79,342.64"><title>Predicted 21.66% to 29.5%, recalled 22.13% (77 of 348)</title></path>
<path class="pool" d="M129.99,324.63 147.76,324.63"><title>Predicted 29.54% to 33.58%, recalled 26.22% (43 of 164)</title></path>
<path class="pool" d="M147.77,296.74 151.60,296.74"><title>Predicted 33.58% to 34.45%, recalled 32.56% (14 of 43)</title></path>
<path class="pool" d="M151.73,266.39 166.11,266.39"><title>Predicted 34.49% to 37.75%, recalled 39.46% (58 of 147)</title></path>
<path class="pool" d="M166.11,264.85 187.45,264.85"><title>Predicted 37.75% to 42.6%, recalled 39.81% (82 of 206)</title></path>
<path class="pool" d="M187.59,264.00 188.62,264.00"><title>Predicted 42.63% to 42.87%, recalled 40% (4 of 10)</title></path>
<path class="pool" d="M188.64,255.64 205.39,255.64"><title>Predicted 42.87% to 46.68%, recalled 41.9% (75 of 179)</title></path>
<path class="pool" d="M205.46,233.20 230.90,233.20"><title>Predicted 46.7% to 52.48%, recalled 47% (141 of 300)</title></path>
<path class="pool" d="M230.94,220.00 231.44,220.00"><title>Predicted 52.49% to 52.6%, recalled 50% (7 of 14)</title></path>
<path class="pool" d="M231.45,214.05 234.14,214.05"><title>Predicted 52.6% to 53.21%, recalled 51.35% (19 of 37)</title></path>
<path class="pool" d="M234.36,202.48 243.85,202.48"><title>Predicted 53.26% to 55.42%, recalled 53.98% (61 of 113)</title></path>
<path class="pool" d="M244.21,200.00 244.67,200.00"><title>Predicted 55.5% to 55.61%, recalled 54.55% (6 of 11)</title></path>
<path class="pool" d="M244.70,197.70 265.63,197.70"><title>Predicted 55.61% to 60.37%, recalled 55.07% (163 of 296)</title></path>
<path class="pool" d="M265.68,190.27 268.07,190.27"><title>Predicted 60.38% to 60.93%, recalled 56.76% (21 of 37)</title></path>
<path class="pool" d="M268.09,180.22 304.22,180.22"><title>Predicted 60.93% to 69.14%, recalled 59.04% (382 of 647)</title></path>
<path class="pool" d="M304.30,175.47 318.28,175.47"><title>Predicted 69.16% to 72.34%, recalled 60.12% (199 of 331)</title></path>
<path class="pool" d="M318.28,153.92 347.25,153.92"><title>Predicted 72.34% to 78.92%, recalled 65.02% (526 of 809)</title></path>
<path class="pool" d="M347.26,146.67 347.43,146.67"><title>Predicted 78.92% to 78.96%, recalled 66.67% (6 of 9)</title></path>
<path class="pool" d="M347.47,141.94 370.00,141.94"><title>Predicted 78.97% to 84.09%, recalled 67.74% (630 of 930)</title></path>
<path class="pool" d="M370.00,140.80 370.52,140.80"><title>Predicted 84.09% to 84.21%, recalled 68% (17 of 25)</title></path>
<path class="pool" d="M370.57,138.90 379.73,138.90"><title>Predicted 84.22% to 86.3%, recalled 68.43% (362 of 529)</title></path>
<path class="pool" d="M379.75,131.13 385.80,131.13"><title>Predicted 86.31% to 87.68%, recalled 70.2% (318 of 453)</title></path>
<path class="pool" d="M385.82,125.71 386.53,125.71"><title>Predicted 87.69% to 87.85%, recalled 71.43% (35 of 49)</title></path>
<path class="pool" d="M386.56,121.38 398.82,121.38"><title>Predicted 87.85% to 90.64%, recalled 72.41% (798 of 1,102)</title></path>
<path class="pool" d="M398.83,114.66 403.97,114.66"><title>Predicted 90.64% to 91.81%, recalled 73.94% (471 of 637)</title></path>
<path class="pool" d="M403.97,114.07 407.65,114.07"><title>Predicted 91.81% to 92.65%, recalled 74.07% (240 of 324)</title></path>
<path class="pool" d="M407.67,110.00 408.60,110.00"><title>Predicted 92.65% to 92.86%, recalled 75% (6 of 8)</title></path>
</g>
</g>
</g>
</svg>
