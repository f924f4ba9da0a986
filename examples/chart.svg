<svg xmlns="http://www.w3.org/2000/svg" width="1100" height="690" viewBox="0 0 1100 690" role="img" font-family="Helvetica, Arial, sans-serif" font-size="14" fill="#1f2933">
<title>Are the predictions honest?</title>
<rect width="1100" height="690" fill="white"/>
<text x="80" y="44" font-size="26" font-weight="bold">Are the predictions honest?</text>
<g transform="translate(80 74)" font-size="13">
<path d="M2,0 h24" stroke="#14508c" stroke-width="5.00" stroke-linecap="round"/>
<text x="36" y="4">Recall in each pool</text>
<path d="M190,0 h28" stroke="#5f6b78" stroke-width="1.25" stroke-dasharray="6 4"/>
<text x="226" y="4">Ideal</text>
<rect x="292" y="-7" width="28" height="14" fill="#7fb2e0" opacity="0.55"/>
<text x="328" y="4">95% band for the whole curve</text>
<rect x="540" y="-7" width="28" height="14" fill="#c2381f" opacity="0.45"/>
<text x="576" y="4">Overconfident: the whole band is below the ideal</text>
</g>
<text x="1060" y="44" font-size="12" text-anchor="end" fill="#5f6b78">Seed 1</text>
<g class="short" transform="translate(80 180)">
<text y="-54" font-size="18" font-weight="bold">Short gaps: under 7 days</text>
<text y="-33" fill="#5f6b78">10,622 answers in 47 pools</text>
<g font-size="12" fill="#5f6b78"><path d="M0,0 V440 M0,0 H440" stroke="#e3e7eb"/>
<text x="0" y="458" text-anchor="middle">0%</text>
<text x="-8" y="444" text-anchor="end">0%</text>
<path d="M88,0 V440 M0,88 H440" stroke="#e3e7eb"/>
<text x="88" y="458" text-anchor="middle">20%</text>
<text x="-8" y="356" text-anchor="end">20%</text>
<path d="M176,0 V440 M0,176 H440" stroke="#e3e7eb"/>
<text x="176" y="458" text-anchor="middle">40%</text>
<text x="-8" y="268" text-anchor="end">40%</text>
<path d="M264,0 V440 M0,264 H440" stroke="#e3e7eb"/>
<text x="264" y="458" text-anchor="middle">60%</text>
<text x="-8" y="180" text-anchor="end">60%</text>
<path d="M352,0 V440 M0,352 H440" stroke="#e3e7eb"/>
<text x="352" y="458" text-anchor="middle">80%</text>
<text x="-8" y="92" text-anchor="end">80%</text>
<path d="M440,0 V440 M0,440 H440" stroke="#e3e7eb"/>
<text x="440" y="458" text-anchor="middle">100%</text>
<text x="-8" y="4" text-anchor="end">100%</text>
</g>
<text x="220" y="480" text-anchor="middle">Predicted chance of remembering</text>
<text transform="translate(-48 220) rotate(-90)" text-anchor="middle">Actually recalled</text>
<text y="-14" fill="#5f6b78">No range is clearly overconfident</text>

<g class="band" fill="#7fb2e0" opacity="0.55"><polygon points="22.56,373.76 24.03,373.76 24.50,372.73 26.18,372.73 26.65,369.44 28.58,369.44 28.65,365.59 30.67,365.59 30.89,362.31 32.99,362.31 33.02,354.66 35.09,354.66 35.32,353.63 37.07,353.63 37.55,350.46 39.55,350.46 39.71,347.63 41.61,347.63 41.98,345.07 43.98,345.07 44.04,343.19 46.15,343.19 46.22,339.15 48.29,339.15 48.42,337.08 50.24,337.08 50.75,333.98 52.72,333.98 52.87,333.98 54.82,333.98 55.04,333.98 57.19,333.98 57.41,333.98 58.94,333.98 59.43,333.98 61.46,333.98 61.61,333.98 63.48,333.98 63.97,333.98 65.71,333.98 66.09,333.98 68.08,333.98 68.37,333.98 70.27,333.98 70.61,333.98 72.41,333.98 72.94,329.02 74.73,329.02 75.47,328.08 76.99,328.08 77.06,326.49 79.15,326.49 79.21,324.03 81.39,324.03 81.41,312.24 83.58,312.24 83.63,310.13 85.75,310.13 85.80,304.24 87.97,304.24 88.04,298.10 90.18,298.10 90.21,295.57 92.38,295.57 92.47,294.87 94.50,294.87 94.62,293.69 96.77,293.69 96.86,293.05 98.90,293.05 99.06,290.51 101.19,290.51 101.28,287.27 103.39,287.27 103.42,286.84 105.50,286.84 105.74,282.95 107.67,282.95 107.95,279.67 109.89,279.67 110.02,275.21 112.19,275.21 112.21,274.65 114.29,274.65 114.43,271.65 116.57,271.65 116.72,270.87 118.78,270.87 118.86,268.43 120.83,268.43 121.15,268.43 123.16,268.43 123.36,266.51 125.40,266.51 125.44,266.51 127.44,266.51 127.61,266.51 129.78,266.51 129.82,263.89 131.99,263.89 132.16,258.95 134.18,258.95 134.39,253.41 136.30,253.41 136.69,248.37 138.56,248.37 138.65,246.29 140.78,246.29 140.96,245.20 142.96,245.20 143.02,243.54 145.18,243.54 145.24,242.20 147.34,242.20 147.48,242.20 149.06,242.20 149.60,241.08 151.71,241.08 151.85,241.08 153.99,241.08 154.02,237.16 156.16,237.16 156.53,237.16 158.37,237.16 158.53,233.03 160.59,233.03 160.66,230.03 162.52,230.03 162.87,228.08 164.96,228.08 165.08,227.54 167.17,227.54 167.31,226.96 169.40,226.96 169.46,225.79 171.54,225.79 171.61,225.23 173.79,225.23 174.03,225.23 175.97,225.23 176.04,225.23 178.19,225.23 178.21,219.59 180.28,219.59 180.54,215.93 182.49,215.93 182.68,215.93 184.68,215.93 184.84,213.15 186.91,213.15 187.08,209.36 189.07,209.36 189.42,201.25 191.24,201.25 191.53,196.75 193.51,196.75 193.76,191.93 195.76,191.93 195.94,191.93 197.97,191.93 198.07,191.08 200.08,191.08 200.24,184.15 202.34,184.15 202.41,173.86 204.56,173.86 204.69,169.25 206.38,169.25 207.02,168.44 208.96,168.44 209.05,164.29 211.02,164.29 211.31,162.98 213.27,162.98 213.45,162.08 215.48,162.08 215.62,159.99 217.80,159.99 217.97,159.99 219.84,159.99 220.05,159.99 222.02,159.99 222.21,158.65 224.39,158.65 224.49,158.37 226.58,158.37 226.70,157.94 228.78,157.94 228.94,155.77 230.67,155.77 231.12,154.38 232.95,154.38 233.52,152.87 235.29,152.87 235.41,148.18 237.47,148.18 237.70,148.18 239.74,148.18 239.98,146.26 241.90,146.26 242.00,139.70 244.20,139.70 244.23,135.71 246.37,135.71 246.42,133.23 248.38,133.23 248.61,133.14 250.75,133.14 250.81,133.14 252.96,133.14 253.20,125.44 255.05,125.44 255.25,125.44 257.39,125.44 257.41,122.22 259.59,122.22 259.94,118.55 261.76,118.55 261.83,116.01 264.00,116.01 264.16,109.96 266.16,109.96 266.40,108.61 268.39,108.61 268.83,104.98 270.60,104.98 270.66,103.16 272.64,103.16 272.85,102.22 274.98,102.22 275.01,100.07 277.15,100.07 277.21,100.07 279.40,100.07 279.44,100.07 281.37,100.07 281.60,97.95 283.71,97.95 283.80,95.49 285.97,95.49 286.12,94.74 287.95,94.74 288.21,93.38 290.37,93.38 290.42,91.43 292.55,91.43 292.64,90.22 294.80,90.22 294.80,89.56 296.98,89.56 297.10,87.36 299.05,87.36 299.21,87.30 301.39,87.30 301.43,87.30 303.56,87.30 303.67,87.30 305.78,87.30 305.80,86.46 307.95,86.46 308.16,86.46 310.20,86.46 310.23,85.27 312.37,85.27 312.45,84.10 314.58,84.10 314.66,84.10 316.70,84.10 316.81,83.10 318.99,83.10 319.00,82.99 321.17,82.99 321.27,79.37 323.36,79.37 323.40,75.74 325.58,75.74 325.69,74.51 327.79,74.51 327.81,74.51 329.94,74.51 330.21,71.74 332.19,71.74 332.21,69.81 334.38,69.81 334.45,68.72 336.53,68.72 336.64,68.72 338.78,68.72 338.86,68.72 340.99,68.72 341.00,67.84 343.18,67.84 343.20,64.83 345.30,64.83 345.40,63.58 347.57,63.58 347.63,62.37 349.77,62.37 349.83,60.99 351.99,60.99 352.01,60.99 354.17,60.99 354.21,60.99 356.40,60.99 356.42,60.99 358.59,60.99 358.61,58.40 360.80,58.40 360.81,53.11 362.98,53.11 363.01,51.61 365.19,51.61 365.22,50.85 367.39,50.85 367.40,48.28 369.58,48.28 369.70,45.80 371.80,45.80 371.81,44.57 373.98,44.57 374.00,41.11 376.20,41.11 376.20,38.73 378.37,38.73 378.40,37.82 380.57,37.82 380.62,36.15 382.79,36.15 382.82,35.23 385.00,35.23 385.01,35.23 387.15,35.23 387.22,33.65 389.39,33.65 389.40,31.85 391.59,31.85 391.62,31.15 393.78,31.15 393.80,30.92 395.94,30.92 395.94,29.49 395.99,29.49 396.01,29.49 398.19,29.49 398.22,25.75 400.22,25.75 400.23,22.00 400.40,22.00 400.41,21.88 402.30,21.88 402.31,19.66 402.60,19.66 402.60,19.40 404.50,19.40 404.50,19.32 404.80,19.32 404.81,19.32 406.51,19.32 406.51,18.01 406.97,18.01 407.00,18.01 408.58,18.01 408.58,17.74 409.19,17.74 409.20,16.88 410.55,16.88 410.58,15.85 411.39,15.85 411.41,15.85 413.01,15.85 413.03,14.82 413.60,14.82 413.60,14.16 415.12,14.16 415.13,11.47 415.80,11.47 415.81,9.63 417.64,9.63 417.66,6.28 417.99,6.28 418.01,4.48 419.65,4.48 419.66,0.60 420.20,0.60 420.23,0.00 421.59,0.00 421.60,0.00 421.79,0.00 421.79,32.31 421.60,32.31 421.59,35.06 420.23,35.06 420.20,37.42 419.66,37.42 419.65,38.07 418.01,38.07 417.99,39.27 417.66,39.27 417.64,39.34 415.81,39.34 415.80,40.55 415.13,40.55 415.12,40.67 413.60,40.67 413.60,41.21 413.03,41.21 413.01,41.47 411.41,41.47 411.39,43.06 410.58,43.06 410.55,45.56 409.20,45.56 409.19,47.03 408.58,47.03 408.58,47.03 407.00,47.03 406.97,52.79 406.51,52.79 406.51,55.78 404.81,55.78 404.80,57.57 404.50,57.57 404.50,59.10 402.60,59.10 402.60,62.38 402.31,62.38 402.30,62.56 400.41,62.56 400.40,63.06 400.23,63.06 400.22,63.31 398.22,63.31 398.19,65.12 396.01,65.12 395.99,66.45 395.94,66.45 395.94,66.63 393.80,66.63 393.78,69.86 391.62,69.86 391.59,76.19 389.40,76.19 389.39,80.17 387.22,80.17 387.15,83.18 385.01,83.18 385.00,86.39 382.82,86.39 382.79,93.90 380.62,93.90 380.57,96.28 378.40,96.28 378.37,98.14 376.20,98.14 376.20,102.68 374.00,102.68 373.98,103.67 371.81,103.67 371.80,105.70 369.70,105.70 369.58,109.03 367.40,109.03 367.39,110.75 365.22,110.75 365.19,112.10 363.01,112.10 362.98,114.86 360.81,114.86 360.80,115.55 358.61,115.55 358.59,115.55 356.42,115.55 356.40,115.55 354.21,115.55 354.17,120.90 352.01,120.90 351.99,126.39 349.83,126.39 349.77,129.29 347.63,129.29 347.57,130.52 345.40,130.52 345.30,131.95 343.20,131.95 343.18,133.42 341.00,133.42 340.99,133.42 338.86,133.42 338.78,135.34 336.64,135.34 336.53,139.42 334.45,139.42 334.38,142.02 332.21,142.02 332.19,144.20 330.21,144.20 329.94,144.92 327.81,144.92 327.79,145.16 325.69,145.16 325.58,147.36 323.40,147.36 323.36,147.36 321.27,147.36 321.17,147.36 319.00,147.36 318.99,147.36 316.81,147.36 316.70,150.87 314.66,150.87 314.58,152.64 312.45,152.64 312.37,157.47 310.23,157.47 310.20,160.20 308.16,160.20 307.95,162.32 305.80,162.32 305.78,167.95 303.67,167.95 303.56,170.26 301.43,170.26 301.39,174.43 299.21,174.43 299.05,177.75 297.10,177.75 296.98,181.23 294.80,181.23 294.80,183.83 292.64,183.83 292.55,187.45 290.42,187.45 290.37,191.31 288.21,191.31 287.95,192.94 286.12,192.94 285.97,193.97 283.80,193.97 283.71,200.62 281.60,200.62 281.37,200.62 279.44,200.62 279.40,201.65 277.21,201.65 277.15,211.39 275.01,211.39 274.98,218.09 272.85,218.09 272.64,220.34 270.66,220.34 270.60,223.10 268.83,223.10 268.39,225.71 266.40,225.71 266.16,228.38 264.16,228.38 264.00,231.06 261.83,231.06 261.76,231.06 259.94,231.06 259.59,232.32 257.41,232.32 257.39,232.75 255.25,232.75 255.05,234.56 253.20,234.56 252.96,239.39 250.81,239.39 250.75,239.39 248.61,239.39 248.38,244.34 246.42,244.34 246.37,248.15 244.23,248.15 244.20,249.76 242.00,249.76 241.90,249.76 239.98,249.76 239.74,249.76 237.70,249.76 237.47,252.62 235.41,252.62 235.29,255.46 233.52,255.46 232.95,255.46 231.12,255.46 230.67,258.31 228.94,258.31 228.78,260.14 226.70,260.14 226.58,262.45 224.49,262.45 224.39,269.38 222.21,269.38 222.02,275.23 220.05,275.23 219.84,282.35 217.97,282.35 217.80,294.84 215.62,294.84 215.48,299.35 213.45,299.35 213.27,300.10 211.31,300.10 211.02,304.73 209.05,304.73 208.96,305.87 207.02,305.87 206.38,305.87 204.69,305.87 204.56,309.42 202.41,309.42 202.34,309.98 200.24,309.98 200.08,309.98 198.07,309.98 197.97,310.82 195.94,310.82 195.76,313.25 193.76,313.25 193.51,317.71 191.53,317.71 191.24,318.30 189.42,318.30 189.07,319.47 187.08,319.47 186.91,320.32 184.84,320.32 184.68,322.11 182.68,322.11 182.49,322.42 180.54,322.42 180.28,325.23 178.21,325.23 178.19,325.27 176.04,325.27 175.97,325.27 174.03,325.27 173.79,331.26 171.61,331.26 171.54,336.60 169.46,336.60 169.40,338.08 167.31,338.08 167.17,339.78 165.08,339.78 164.96,342.14 162.87,342.14 162.52,344.60 160.66,344.60 160.59,344.62 158.53,344.62 158.37,344.62 156.53,344.62 156.16,344.62 154.02,344.62 153.99,348.54 151.85,348.54 151.71,348.54 149.60,348.54 149.06,352.50 147.48,352.50 147.34,352.99 145.24,352.99 145.18,355.58 143.02,355.58 142.96,356.30 140.96,356.30 140.78,357.24 138.65,357.24 138.56,358.01 136.69,358.01 136.30,358.01 134.39,358.01 134.18,358.01 132.16,358.01 131.99,358.01 129.82,358.01 129.78,358.01 127.61,358.01 127.44,358.95 125.44,358.95 125.40,361.89 123.36,361.89 123.16,363.95 121.15,363.95 120.83,365.12 118.86,365.12 118.78,368.58 116.72,368.58 116.57,369.74 114.43,369.74 114.29,373.09 112.21,373.09 112.19,373.79 110.02,373.79 109.89,376.37 107.95,376.37 107.67,376.37 105.74,376.37 105.50,376.62 103.42,376.62 103.39,376.62 101.28,376.62 101.19,380.56 99.06,380.56 98.90,381.13 96.86,381.13 96.77,382.16 94.62,382.16 94.50,385.79 92.47,385.79 92.38,387.58 90.21,387.58 90.18,390.38 88.04,390.38 87.97,390.38 85.80,390.38 85.75,390.38 83.63,390.38 83.58,390.38 81.41,390.38 81.39,392.59 79.21,392.59 79.15,392.59 77.06,392.59 76.99,396.93 75.47,396.93 74.73,396.93 72.94,396.93 72.41,396.93 70.61,396.93 70.27,396.93 68.37,396.93 68.08,405.61 66.09,405.61 65.71,407.22 63.97,407.22 63.48,409.87 61.61,409.87 61.46,411.82 59.43,411.82 58.94,421.40 57.41,421.40 57.19,422.31 55.04,422.31 54.82,423.98 52.87,423.98 52.72,426.05 50.75,426.05 50.24,428.09 48.42,428.09 48.29,428.09 46.22,428.09 46.15,429.20 44.04,429.20 43.98,430.40 41.98,430.40 41.61,432.39 39.71,432.39 39.55,433.86 37.55,433.86 37.07,434.51 35.32,434.51 35.09,436.07 33.02,436.07 32.99,439.19 30.89,439.19 30.67,439.59 28.65,439.59 28.58,439.91 26.65,439.91 26.18,440.00 24.50,440.00 24.03,440.00 22.56,440.00"/></g>
<path d="M0,440 L440,0" stroke="#5f6b78" stroke-width="1.25" stroke-dasharray="6 4"/>
<g fill="none" stroke="#14508c" stroke-linecap="round" stroke-linejoin="round">
<polyline class="curve" points="22.56,440.00 22.66,440.00 22.69,421.67 28.11,421.67 28.20,420.87 30.38,420.87 30.58,413.33 33.09,413.33 33.15,403.33 33.97,403.33 33.98,402.35 50.75,402.35 51.18,388.24 52.46,388.24 52.46,383.23 58.60,383.23 58.74,363.64 89.40,363.64 89.40,342.22 91.06,342.22 91.09,335.65 106.77,335.65 106.77,331.51 112.51,331.51 112.56,330.00 114.14,330.00 114.14,321.47 135.84,321.47 135.92,311.90 144.20,311.90 144.21,310.59 145.62,310.59 145.98,300.43 163.67,300.43 163.75,269.77 190.76,269.77 190.96,261.25 193.81,261.25 194.15,259.76 209.27,259.76 209.40,223.19 215.37,223.19 215.48,220.00 215.63,220.00 216.01,202.35 244.57,202.35 244.58,185.26 264.00,185.26 264.16,160.00 270.43,160.00 270.44,153.04 284.48,153.04 284.50,131.80 296.48,131.80 296.55,115.22 325.21,115.22 325.21,109.01 333.25,109.01 333.25,98.69 343.92,98.69 343.92,94.12 349.50,94.12 349.51,91.67 350.03,91.67 350.06,85.11 363.53,85.11 363.58,78.91 367.86,78.91 367.87,74.26 376.48,74.26 376.51,67.69 376.71,67.69 376.76,67.38 381.87,67.38 381.90,50.07 388.15,50.07 388.15,46.61 397.10,46.61 397.12,44.98 402.25,44.98 402.25,37.97 403.92,37.97 403.93,28.14 415.54,28.14 415.55,25.25 418.55,25.25 418.55,23.91 419.25,23.91 419.25,12.72 420.51,12.72 420.52,6.72 421.36,6.72 421.37,0.00 421.79,0.00" stroke-width="1.25"/>
<g stroke-width="5.00"><path class="pool" d="M22.56,440.00 22.66,440.00"><title>Predicted 5.13% to 5.15%, recalled 0% (0 of 6)</title></path>
<path class="pool" d="M22.69,421.67 28.11,421.67"><title>Predicted 5.16% to 6.39%, recalled 4.17% (2 of 48)</title></path>
<path class="pool" d="M28.20,420.87 30.38,420.87"><title>Predicted 6.41% to 6.91%, recalled 4.35% (1 of 23)</title></path>
<path class="pool" d="M30.58,413.33 33.09,413.33"><title>Predicted 6.95% to 7.52%, recalled 6.06% (2 of 33)</title></path>
<path class="pool" d="M33.15,403.33 33.97,403.33"><title>Predicted 7.53% to 7.72%, recalled 8.33% (1 of 12)</title></path>
<path class="pool" d="M33.98,402.35 50.75,402.35"><title>Predicted 7.72% to 11.53%, recalled 8.56% (16 of 187)</title></path>
<path class="pool" d="M51.18,388.24 52.46,388.24"><title>Predicted 11.63% to 11.92%, recalled 11.76% (2 of 17)</title></path>
<path class="pool" d="M52.46,383.23 58.60,383.23"><title>Predicted 11.92% to 13.32%, recalled 12.9% (8 of 62)</title></path>
<path class="pool" d="M58.74,363.64 89.40,363.64"><title>Predicted 13.35% to 20.32%, recalled 17.36% (84 of 484)</title></path>
<path class="pool" d="M89.40,342.22 91.06,342.22"><title>Predicted 20.32% to 20.69%, recalled 22.22% (6 of 27)</title></path>
<path class="pool" d="M91.09,335.65 106.77,335.65"><title>Predicted 20.7% to 24.27%, recalled 23.72% (60 of 253)</title></path>
<path class="pool" d="M106.77,331.51 112.51,331.51"><title>Predicted 24.27% to 25.57%, recalled 24.66% (18 of 73)</title></path>
<path class="pool" d="M112.56,330.00 114.14,330.00"><title>Predicted 25.58% to 25.94%, recalled 25% (4 of 16)</title></path>
<path class="pool" d="M114.14,321.47 135.84,321.47"><title>Predicted 25.94% to 30.87%, recalled 26.94% (66 of 245)</title></path>
<path class="pool" d="M135.92,311.90 144.20,311.90"><title>Predicted 30.89% to 32.77%, recalled 29.11% (23 of 79)</title></path>
<path class="pool" d="M144.21,310.59 145.62,310.59"><title>Predicted 32.78% to 33.1%, recalled 29.41% (5 of 17)</title></path>
<path class="pool" d="M145.98,300.43 163.67,300.43"><title>Predicted 33.18% to 37.2%, recalled 31.72% (59 of 186)</title></path>
<path class="pool" d="M163.75,269.77 190.76,269.77"><title>Predicted 37.22% to 43.35%, recalled 38.69% (118 of 305)</title></path>
<path class="pool" d="M190.96,261.25 193.81,261.25"><title>Predicted 43.4% to 44.05%, recalled 40.63% (13 of 32)</title></path>
<path class="pool" d="M194.15,259.76 209.27,259.76"><title>Predicted 44.13% to 47.56%, recalled 40.96% (68 of 166)</title></path>
<path class="pool" d="M209.40,223.19 215.37,223.19"><title>Predicted 47.59% to 48.95%, recalled 49.28% (34 of 69)</title></path>
<path class="pool" d="M215.48,220.00 215.63,220.00"><title>Predicted 48.97% to 49.01%, recalled 50% (2 of 4)</title></path>
<path class="pool" d="M216.01,202.35 244.57,202.35"><title>Predicted 49.09% to 55.58%, recalled 54.01% (175 of 324)</title></path>
<path class="pool" d="M244.58,185.26 264.00,185.26"><title>Predicted 55.59% to 60%, recalled 57.89% (154 of 266)</title></path>
<path class="pool" d="M264.16,160.00 270.43,160.00"><title>Predicted 60.04% to 61.46%, recalled 63.64% (70 of 110)</title></path>
<path class="pool" d="M270.44,153.04 284.48,153.04"><title>Predicted 61.46% to 64.65%, recalled 65.22% (150 of 230)</title></path>
<path class="pool" d="M284.50,131.80 296.48,131.80"><title>Predicted 64.66% to 67.38%, recalled 70.05% (152 of 217)</title></path>
<path class="pool" d="M296.55,115.22 325.21,115.22"><title>Predicted 67.4% to 73.91%, recalled 73.81% (451 of 611)</title></path>
<path class="pool" d="M325.21,109.01 333.25,109.01"><title>Predicted 73.91% to 75.74%, recalled 75.23% (167 of 222)</title></path>
<path class="pool" d="M333.25,98.69 343.92,98.69"><title>Predicted 75.74% to 78.16%, recalled 77.57% (249 of 321)</title></path>
<path class="pool" d="M343.92,94.12 349.50,94.12"><title>Predicted 78.16% to 79.43%, recalled 78.61% (147 of 187)</title></path>
<path class="pool" d="M349.51,91.67 350.03,91.67"><title>Predicted 79.43% to 79.55%, recalled 79.17% (19 of 24)</title></path>
<path class="pool" d="M350.06,85.11 363.53,85.11"><title>Predicted 79.56% to 82.62%, recalled 80.66% (417 of 517)</title></path>
<path class="pool" d="M363.58,78.91 367.86,78.91"><title>Predicted 82.63% to 83.6%, recalled 82.07% (151 of 184)</title></path>
<path class="pool" d="M367.87,74.26 376.48,74.26"><title>Predicted 83.61% to 85.56%, recalled 83.12% (330 of 397)</title></path>
<path class="pool" d="M376.51,67.69 376.71,67.69"><title>Predicted 85.57% to 85.62%, recalled 84.62% (11 of 13)</title></path>
<path class="pool" d="M376.76,67.38 381.87,67.38"><title>Predicted 85.63% to 86.79%, recalled 84.69% (271 of 320)</title></path>
<path class="pool" d="M381.90,50.07 388.15,50.07"><title>Predicted 86.8% to 88.22%, recalled 88.62% (366 of 413)</title></path>
<path class="pool" d="M388.15,46.61 397.10,46.61"><title>Predicted 88.22% to 90.25%, recalled 89.41% (692 of 774)</title></path>
<path class="pool" d="M397.12,44.98 402.25,44.98"><title>Predicted 90.25% to 91.42%, recalled 89.78% (483 of 538)</title></path>
<path class="pool" d="M402.25,37.97 403.92,37.97"><title>Predicted 91.42% to 91.8%, recalled 91.37% (180 of 197)</title></path>
<path class="pool" d="M403.93,28.14 415.54,28.14"><title>Predicted 91.8% to 94.44%, recalled 93.6% (1,478 of 1,579)</title></path>
<path class="pool" d="M415.55,25.25 418.55,25.25"><title>Predicted 94.44% to 95.12%, recalled 94.26% (345 of 366)</title></path>
<path class="pool" d="M418.55,23.91 419.25,23.91"><title>Predicted 95.12% to 95.28%, recalled 94.57% (87 of 92)</title></path>
<path class="pool" d="M419.25,12.72 420.51,12.72"><title>Predicted 95.28% to 95.57%, recalled 97.11% (168 of 173)</title></path>
<path class="pool" d="M420.52,6.72 421.36,6.72"><title>Predicted 95.57% to 95.76%, recalled 98.47% (129 of 131)</title></path>
<path class="pool" d="M421.37,0.00 421.79,0.00"><title>Predicted 95.77% to 95.86%, recalled 100% (72 of 72)</title></path>
</g>
</g>
</g><g class="long" transform="translate(620 180)">
<text y="-54" font-size="18" font-weight="bold">Long gaps: 7 days or more</text>
<text y="-33" fill="#5f6b78">9,378 answers in 40 pools</text>
<g font-size="12" fill="#5f6b78"><path d="M0,0 V440 M0,0 H440" stroke="#e3e7eb"/>
<text x="0" y="458" text-anchor="middle">0%</text>
<text x="-8" y="444" text-anchor="end">0%</text>
<path d="M88,0 V440 M0,88 H440" stroke="#e3e7eb"/>
<text x="88" y="458" text-anchor="middle">20%</text>
<text x="-8" y="356" text-anchor="end">20%</text>
<path d="M176,0 V440 M0,176 H440" stroke="#e3e7eb"/>
<text x="176" y="458" text-anchor="middle">40%</text>
<text x="-8" y="268" text-anchor="end">40%</text>
<path d="M264,0 V440 M0,264 H440" stroke="#e3e7eb"/>
<text x="264" y="458" text-anchor="middle">60%</text>
<text x="-8" y="180" text-anchor="end">60%</text>
<path d="M352,0 V440 M0,352 H440" stroke="#e3e7eb"/>
<text x="352" y="458" text-anchor="middle">80%</text>
<text x="-8" y="92" text-anchor="end">80%</text>
<path d="M440,0 V440 M0,440 H440" stroke="#e3e7eb"/>
<text x="440" y="458" text-anchor="middle">100%</text>
<text x="-8" y="4" text-anchor="end">100%</text>
</g>
<text x="220" y="480" text-anchor="middle">Predicted chance of remembering</text>
<text transform="translate(-48 220) rotate(-90)" text-anchor="middle">Actually recalled</text>
<text y="-14" fill="#c2381f">Overconfident at 69.5% to 92.86%</text>
<g class="overconfident" fill="#c2381f"><title>Overconfident at 69.5% to 92.86%</title>
<g opacity="0.1"><rect x="305.82" y="0.00" width="102.78" height="440.00"/></g>
<g opacity="0.4"><polygon points="305.82,135.49 307.95,135.49 308.04,135.49 310.19,135.49 310.29,135.49 312.40,135.49 312.47,134.86 314.48,134.86 314.60,131.95 316.77,131.95 316.83,128.63 318.99,128.63 319.01,128.16 321.12,128.16 321.27,128.16 323.31,128.16 323.40,127.75 325.58,127.75 325.60,126.94 327.79,126.94 327.82,126.80 329.98,126.80 330.08,126.61 332.19,126.61 332.22,125.93 334.27,125.93 334.40,125.77 336.54,125.77 336.62,125.49 338.80,125.49 338.84,123.74 340.98,123.74 341.00,123.74 343.13,123.74 343.31,122.40 345.39,122.40 345.41,121.39 347.59,121.39 347.69,120.43 349.79,120.43 349.90,120.43 351.98,120.43 352.08,120.43 354.15,120.43 354.22,120.18 356.38,120.18 356.41,118.00 358.58,118.00 358.69,117.23 360.78,117.23 360.82,116.90 363.00,116.90 363.01,116.46 365.20,116.46 365.20,115.32 367.37,115.32 367.42,113.45 369.60,113.45 369.61,110.47 371.76,110.47 371.80,109.68 373.99,109.68 374.01,109.20 376.19,109.20 376.21,108.84 378.38,108.84 378.41,106.93 380.58,106.93 380.62,105.69 382.76,105.69 382.80,104.17 385.00,104.17 385.04,102.80 387.19,102.80 387.20,102.62 389.38,102.62 389.41,102.62 391.56,102.62 391.57,102.49 391.60,102.49 391.60,102.49 393.79,102.49 393.83,101.61 395.57,101.61 395.57,98.32 395.98,98.32 396.01,97.27 398.12,97.27 398.14,95.02 398.20,95.02 398.21,93.60 399.97,93.60 399.97,92.22 400.40,92.22 400.40,90.36 401.91,90.36 401.91,89.38 402.60,89.38 402.60,86.43 404.07,86.43 404.07,77.50 404.79,77.50 404.81,73.32 406.94,73.32 407.07,34.82 408.60,34.82 408.60,31.40 305.82,134.18"/></g>
</g>
<g class="band" fill="#7fb2e0" opacity="0.55"><polygon points="14.98,402.28 15.39,402.28 15.46,401.58 17.60,401.58 17.60,391.86 19.73,391.86 19.84,388.41 22.00,388.41 22.06,382.47 24.20,382.47 24.20,378.39 26.39,378.39 26.46,375.74 28.54,375.74 28.61,372.73 30.79,372.73 30.82,372.73 32.98,372.73 33.07,370.80 35.08,370.80 35.25,368.67 37.37,368.67 37.46,363.50 39.50,363.50 39.62,359.74 41.78,359.74 41.80,353.05 43.89,353.05 44.04,350.46 46.08,350.46 46.26,350.46 48.38,350.46 48.44,340.80 50.60,340.80 50.66,336.78 52.59,336.78 52.83,334.99 54.97,334.99 55.05,333.05 57.08,333.05 57.23,328.06 59.29,328.06 59.41,328.06 61.59,328.06 61.64,326.37 63.58,326.37 63.82,324.86 65.94,324.86 66.08,322.80 67.95,322.80 68.23,320.29 70.14,320.29 70.44,318.27 72.29,318.27 72.66,318.27 74.76,318.27 74.83,318.27 76.95,318.27 77.07,318.27 79.16,318.27 79.23,316.16 81.23,316.16 81.41,313.22 83.50,313.22 83.79,312.01 85.76,312.01 86.03,310.99 87.98,310.99 88.17,308.94 90.20,308.94 90.47,308.94 92.37,308.94 92.56,305.55 94.56,305.55 94.65,305.55 96.78,305.55 96.85,305.55 98.84,305.55 99.01,305.55 101.07,305.55 101.28,305.55 103.36,305.55 103.49,299.93 105.54,299.93 105.64,295.67 107.75,295.67 107.87,294.00 109.86,294.00 110.04,294.00 112.09,294.00 112.28,290.33 114.28,290.33 114.52,290.33 116.58,290.33 116.78,290.33 118.79,290.33 118.92,290.33 120.98,290.33 121.11,287.16 123.14,287.16 123.46,277.30 125.34,277.30 125.47,271.56 127.41,271.56 127.68,263.78 129.79,263.78 129.99,255.40 131.88,255.40 132.04,253.33 134.08,253.33 134.21,253.33 136.34,253.33 136.50,253.33 138.57,253.33 138.72,247.91 140.69,247.91 140.81,238.22 142.98,238.22 143.06,232.12 145.11,232.12 145.21,230.22 147.37,230.22 147.56,226.50 149.57,226.50 149.76,226.50 151.73,226.50 151.83,226.20 153.92,226.20 154.04,226.20 155.96,226.20 156.32,226.20 158.22,226.20 158.45,223.46 160.60,223.46 160.79,222.19 162.49,222.19 162.81,219.06 164.95,219.06 165.23,217.37 167.19,217.37 167.21,214.85 169.24,214.85 169.56,212.20 171.60,212.20 171.68,211.82 173.75,211.82 173.88,211.82 175.99,211.82 176.00,209.67 178.19,209.67 178.31,208.42 180.33,208.42 180.53,207.43 182.35,207.43 182.66,206.86 184.76,206.86 184.88,205.35 186.82,205.35 187.01,201.21 189.19,201.21 189.23,198.51 191.33,198.51 191.43,198.47 193.36,198.47 193.67,194.82 195.80,194.82 195.80,193.01 197.98,193.01 198.27,190.69 199.99,190.69 200.34,190.69 202.28,190.69 202.64,187.22 204.56,187.22 204.65,184.70 206.79,184.70 206.84,183.21 208.97,183.21 209.06,179.95 211.14,179.95 211.27,179.95 213.35,179.95 213.43,178.60 215.55,178.60 215.74,178.60 217.76,178.60 217.94,176.13 219.98,176.13 220.00,173.00 221.99,173.00 222.37,173.00 224.33,173.00 224.70,172.57 226.58,172.57 226.72,169.12 228.76,169.12 228.83,166.83 230.99,166.83 231.01,162.50 233.18,162.50 233.25,161.81 235.36,161.81 235.62,160.72 237.58,160.72 237.69,160.72 239.80,160.72 239.86,160.35 241.93,160.35 242.01,159.72 243.85,159.72 244.21,159.42 246.39,159.42 246.43,159.42 248.42,159.42 248.73,159.42 250.73,159.42 250.87,159.42 252.97,159.42 253.15,158.32 255.13,158.32 255.33,156.73 257.38,156.73 257.43,155.57 259.59,155.57 259.61,155.57 261.79,155.57 261.83,152.41 263.87,152.41 264.09,152.37 266.14,152.37 266.36,150.99 268.37,150.99 268.45,150.99 270.39,150.99 270.61,150.99 272.67,150.99 272.82,150.99 274.99,150.99 275.08,150.99 277.15,150.99 277.26,150.99 279.39,150.99 279.51,150.99 281.59,150.99 281.68,150.99 283.79,150.99 283.89,149.69 285.97,149.69 286.01,146.28 288.19,146.28 288.22,145.36 290.37,145.36 290.52,145.36 292.58,145.36 292.61,142.82 294.78,142.82 294.82,142.30 296.98,142.30 297.00,141.21 299.18,141.21 299.24,138.89 301.39,138.89 301.40,138.36 303.58,138.36 303.67,136.32 305.53,136.32 305.82,135.49 307.95,135.49 308.04,135.49 310.19,135.49 310.29,135.49 312.40,135.49 312.47,134.86 314.48,134.86 314.60,131.95 316.77,131.95 316.83,128.63 318.99,128.63 319.01,128.16 321.12,128.16 321.27,128.16 323.31,128.16 323.40,127.75 325.58,127.75 325.60,126.94 327.79,126.94 327.82,126.80 329.98,126.80 330.08,126.61 332.19,126.61 332.22,125.93 334.27,125.93 334.40,125.77 336.54,125.77 336.62,125.49 338.80,125.49 338.84,123.74 340.98,123.74 341.00,123.74 343.13,123.74 343.31,122.40 345.39,122.40 345.41,121.39 347.59,121.39 347.69,120.43 349.79,120.43 349.90,120.43 351.98,120.43 352.08,120.43 354.15,120.43 354.22,120.18 356.38,120.18 356.41,118.00 358.58,118.00 358.69,117.23 360.78,117.23 360.82,116.90 363.00,116.90 363.01,116.46 365.20,116.46 365.20,115.32 367.37,115.32 367.42,113.45 369.60,113.45 369.61,110.47 371.76,110.47 371.80,109.68 373.99,109.68 374.01,109.20 376.19,109.20 376.21,108.84 378.38,108.84 378.41,106.93 380.58,106.93 380.62,105.69 382.76,105.69 382.80,104.17 385.00,104.17 385.04,102.80 387.19,102.80 387.20,102.62 389.38,102.62 389.41,102.62 391.56,102.62 391.57,102.49 391.60,102.49 391.60,102.49 393.79,102.49 393.83,101.61 395.57,101.61 395.57,98.32 395.98,98.32 396.01,97.27 398.12,97.27 398.14,95.02 398.20,95.02 398.21,93.60 399.97,93.60 399.97,92.22 400.40,92.22 400.40,90.36 401.91,90.36 401.91,89.38 402.60,89.38 402.60,86.43 404.07,86.43 404.07,77.50 404.79,77.50 404.81,73.32 406.94,73.32 407.07,34.82 408.60,34.82 408.60,136.56 407.07,136.56 406.94,136.56 404.81,136.56 404.79,137.48 404.07,137.48 404.07,138.60 402.60,138.60 402.60,139.42 401.91,139.42 401.91,139.74 400.40,139.74 400.40,142.62 399.97,142.62 399.97,142.62 398.21,142.62 398.20,144.42 398.14,144.42 398.12,144.42 396.01,144.42 395.98,145.36 395.57,145.36 395.57,145.36 393.83,145.36 393.79,145.36 391.60,145.36 391.60,148.74 391.57,148.74 391.56,149.34 389.41,149.34 389.38,152.23 387.20,152.23 387.19,156.21 385.04,156.21 385.00,158.15 382.80,158.15 382.76,159.80 380.62,159.80 380.58,161.15 378.41,161.15 378.38,161.16 376.21,161.16 376.19,161.16 374.01,161.16 373.99,164.05 371.80,164.05 371.76,166.90 369.61,166.90 369.60,168.53 367.42,168.53 367.37,168.53 365.20,168.53 365.20,169.54 363.01,169.54 363.00,170.70 360.82,170.70 360.78,172.15 358.69,172.15 358.58,173.89 356.41,173.89 356.38,175.04 354.22,175.04 354.15,175.04 352.08,175.04 351.98,177.54 349.90,177.54 349.79,181.49 347.69,181.49 347.59,184.87 345.41,184.87 345.39,184.87 343.31,184.87 343.13,185.44 341.00,185.44 340.98,185.84 338.84,185.84 338.80,187.40 336.62,187.40 336.54,187.40 334.40,187.40 334.27,192.00 332.22,192.00 332.19,194.33 330.08,194.33 329.98,195.22 327.82,195.22 327.79,196.87 325.60,196.87 325.58,198.91 323.40,198.91 323.31,200.01 321.27,200.01 321.12,201.46 319.01,201.46 318.99,205.42 316.83,205.42 316.77,205.42 314.60,205.42 314.48,205.42 312.47,205.42 312.40,205.42 310.29,205.42 310.19,207.18 308.04,207.18 307.95,210.95 305.82,210.95 305.53,212.91 303.67,212.91 303.58,212.91 301.40,212.91 301.39,212.91 299.24,212.91 299.18,214.07 297.00,214.07 296.98,214.07 294.82,214.07 294.78,214.86 292.61,214.86 292.58,216.59 290.52,216.59 290.37,216.65 288.22,216.65 288.19,218.25 286.01,218.25 285.97,218.25 283.89,218.25 283.79,218.25 281.68,218.25 281.59,218.80 279.51,218.80 279.39,221.77 277.26,221.77 277.15,225.52 275.08,225.52 274.99,229.24 272.82,229.24 272.67,231.28 270.61,231.28 270.39,234.86 268.45,234.86 268.37,238.83 266.36,238.83 266.14,242.01 264.09,242.01 263.87,242.01 261.83,242.01 261.79,242.01 259.61,242.01 259.59,242.01 257.43,242.01 257.38,245.78 255.33,245.78 255.13,245.78 253.15,245.78 252.97,245.78 250.87,245.78 250.73,246.45 248.73,246.45 248.42,254.00 246.43,254.00 246.39,261.58 244.21,261.58 243.85,265.97 242.01,265.97 241.93,265.97 239.86,265.97 239.80,267.64 237.69,267.64 237.58,271.12 235.62,271.12 235.36,275.54 233.25,275.54 233.18,277.48 231.01,277.48 230.99,279.46 228.83,279.46 228.76,279.46 226.72,279.46 226.58,279.46 224.70,279.46 224.33,279.46 222.37,279.46 221.99,282.90 220.00,282.90 219.98,286.60 217.94,286.60 217.76,286.87 215.74,286.87 215.55,287.84 213.43,287.84 213.35,290.18 211.27,290.18 211.14,291.40 209.06,291.40 208.97,295.19 206.84,295.19 206.79,295.76 204.65,295.76 204.56,298.56 202.64,298.56 202.28,299.41 200.34,299.41 199.99,299.41 198.27,299.41 197.98,302.52 195.80,302.52 195.80,303.46 193.67,303.46 193.36,304.94 191.43,304.94 191.33,305.73 189.23,305.73 189.19,309.58 187.01,309.58 186.82,309.58 184.88,309.58 184.76,309.58 182.66,309.58 182.35,309.73 180.53,309.73 180.33,312.54 178.31,312.54 178.19,313.76 176.00,313.76 175.99,315.54 173.88,315.54 173.75,316.87 171.68,316.87 171.60,322.92 169.56,322.92 169.24,325.07 167.21,325.07 167.19,325.07 165.23,325.07 164.95,325.07 162.81,325.07 162.49,325.07 160.79,325.07 160.60,325.07 158.45,325.07 158.22,325.07 156.32,325.07 155.96,325.07 154.04,325.07 153.92,355.37 151.83,355.37 151.73,364.45 149.76,364.45 149.57,364.45 147.56,364.45 147.37,368.50 145.21,368.50 145.11,368.57 143.06,368.57 142.98,369.34 140.81,369.34 140.69,369.34 138.72,369.34 138.57,369.69 136.50,369.69 136.34,370.49 134.21,370.49 134.08,372.88 132.04,372.88 131.88,374.49 129.99,374.49 129.79,374.49 127.68,374.49 127.41,374.49 125.47,374.49 125.34,374.49 123.46,374.49 123.14,374.49 121.11,374.49 120.98,374.49 118.92,374.49 118.79,374.77 116.78,374.77 116.58,378.50 114.52,378.50 114.28,379.90 112.28,379.90 112.09,379.90 110.04,379.90 109.86,379.90 107.87,379.90 107.75,381.98 105.64,381.98 105.54,381.98 103.49,381.98 103.36,381.98 101.28,381.98 101.07,381.98 99.01,381.98 98.84,387.42 96.85,387.42 96.78,390.47 94.65,390.47 94.56,390.77 92.56,390.77 92.37,390.77 90.47,390.77 90.20,390.77 88.17,390.77 87.98,394.92 86.03,394.92 85.76,395.68 83.79,395.68 83.50,398.14 81.41,398.14 81.23,398.93 79.23,398.93 79.16,398.93 77.07,398.93 76.95,398.93 74.83,398.93 74.76,406.39 72.66,406.39 72.29,408.66 70.44,408.66 70.14,410.93 68.23,410.93 67.95,410.93 66.08,410.93 65.94,410.93 63.82,410.93 63.58,412.17 61.64,412.17 61.59,413.16 59.41,413.16 59.29,414.93 57.23,414.93 57.08,418.03 55.05,418.03 54.97,418.03 52.83,418.03 52.59,419.23 50.66,419.23 50.60,420.38 48.44,420.38 48.38,420.38 46.26,420.38 46.08,420.38 44.04,420.38 43.89,423.84 41.80,423.84 41.78,424.33 39.62,424.33 39.50,424.49 37.46,424.49 37.37,424.64 35.25,424.64 35.08,424.64 33.07,424.64 32.98,425.89 30.82,425.89 30.79,427.72 28.61,427.72 28.54,430.52 26.46,430.52 26.39,431.95 24.20,431.95 24.20,433.82 22.06,433.82 22.00,435.79 19.84,435.79 19.73,437.71 17.60,437.71 17.60,439.97 15.46,439.97 15.39,440.00 14.98,440.00"/></g>
<path d="M0,440 L440,0" stroke="#5f6b78" stroke-width="1.25" stroke-dasharray="6 4"/>
<g fill="none" stroke="#14508c" stroke-linecap="round" stroke-linejoin="round">
<polyline class="curve" points="14.98,440.00 15.19,440.00 15.19,434.13 16.33,434.13 16.33,433.33 17.28,433.33 17.30,422.91 18.69,422.91 18.69,419.25 22.92,419.25 22.93,412.31 27.12,412.31 27.22,406.15 28.00,406.15 28.03,403.11 42.50,403.11 42.51,400.00 43.03,400.00 43.08,396.72 50.30,396.72 50.55,387.39 57.08,387.39 57.23,378.60 70.73,378.60 70.79,355.00 95.08,355.00 95.30,342.64 129.79,342.64 129.99,324.63 147.76,324.63 147.77,296.74 151.60,296.74 151.73,266.39 166.11,266.39 166.11,264.85 187.45,264.85 187.59,264.00 188.62,264.00 188.64,255.64 205.39,255.64 205.46,233.20 230.90,233.20 230.94,220.00 231.44,220.00 231.45,214.05 234.14,214.05 234.36,202.48 243.85,202.48 244.21,200.00 244.67,200.00 244.70,197.70 265.63,197.70 265.68,190.27 268.07,190.27 268.09,180.22 304.22,180.22 304.30,175.47 318.28,175.47 318.28,153.92 347.25,153.92 347.26,146.67 347.43,146.67 347.47,141.94 370.00,141.94 370.00,140.80 370.52,140.80 370.57,138.90 379.73,138.90 379.75,131.13 385.80,131.13 385.82,125.71 386.53,125.71 386.56,121.38 398.82,121.38 398.83,114.66 403.97,114.66 403.97,114.07 407.65,114.07 407.67,110.00 408.60,110.00" stroke-width="1.25"/>
<g stroke-width="5.00"><path class="pool" d="M14.98,440.00 15.19,440.00"><title>Predicted 3.4% to 3.45%, recalled 0% (0 of 12)</title></path>
<path class="pool" d="M15.19,434.13 16.33,434.13"><title>Predicted 3.45% to 3.71%, recalled 1.33% (1 of 75)</title></path>
<path class="pool" d="M16.33,433.33 17.28,433.33"><title>Predicted 3.71% to 3.93%, recalled 1.52% (1 of 66)</title></path>
<path class="pool" d="M17.30,422.91 18.69,422.91"><title>Predicted 3.93% to 4.25%, recalled 3.88% (4 of 103)</title></path>
<path class="pool" d="M18.69,419.25 22.92,419.25"><title>Predicted 4.25% to 5.21%, recalled 4.72% (10 of 212)</title></path>
<path class="pool" d="M22.93,412.31 27.12,412.31"><title>Predicted 5.21% to 6.16%, recalled 6.29% (9 of 143)</title></path>
<path class="pool" d="M27.22,406.15 28.00,406.15"><title>Predicted 6.19% to 6.36%, recalled 7.69% (2 of 26)</title></path>
<path class="pool" d="M28.03,403.11 42.50,403.11"><title>Predicted 6.37% to 9.66%, recalled 8.39% (27 of 322)</title></path>
<path class="pool" d="M42.51,400.00 43.03,400.00"><title>Predicted 9.66% to 9.78%, recalled 9.09% (1 of 11)</title></path>
<path class="pool" d="M43.08,396.72 50.30,396.72"><title>Predicted 9.79% to 11.43%, recalled 9.84% (12 of 122)</title></path>
<path class="pool" d="M50.55,387.39 57.08,387.39"><title>Predicted 11.49% to 12.97%, recalled 11.96% (11 of 92)</title></path>
<path class="pool" d="M57.23,378.60 70.73,378.60"><title>Predicted 13.01% to 16.08%, recalled 13.95% (24 of 172)</title></path>
<path class="pool" d="M70.79,355.00 95.08,355.00"><title>Predicted 16.09% to 21.61%, recalled 19.32% (51 of 264)</title></path>
<path class="pool" d="M95.30,342.64 129.79,342.64"><title>Predicted 21.66% to 29.5%, recalled 22.13% (77 of 348)</title></path>
<path class="pool" d="M129.99,324.63 147.76,324.63"><title>Predicted 29.54% to 33.58%, recalled 26.22% (43 of 164)</title></path>
<path class="pool" d="M147.77,296.74 151.60,296.74"><title>Predicted 33.58% to 34.45%, recalled 32.56% (14 of 43)</title></path>
<path class="pool" d="M151.73,266.39 166.11,266.39"><title>Predicted 34.49% to 37.75%, recalled 39.46% (58 of 147)</title></path>
<path class="pool" d="M166.11,264.85 187.45,264.85"><title>Predicted 37.75% to 42.6%, recalled 39.81% (82 of 206)</title></path>
<path class="pool" d="M187.59,264.00 188.62,264.00"><title>Predicted 42.63% to 42.87%, recalled 40% (4 of 10)</title></path>
<path class="pool" d="M188.64,255.64 205.39,255.64"><title>Predicted 42.87% to 46.68%, recalled 41.9% (75 of 179)</title></path>
<path class="pool" d="M205.46,233.20 230.90,233.20"><title>Predicted 46.7% to 52.48%, recalled 47% (141 of 300)</title></path>
<path class="pool" d="M230.94,220.00 231.44,220.00"><title>Predicted 52.49% to 52.6%, recalled 50% (7 of 14)</title></path>
<path class="pool" d="M231.45,214.05 234.14,214.05"><title>Predicted 52.6% to 53.21%, recalled 51.35% (19 of 37)</title></path>
<path class="pool" d="M234.36,202.48 243.85,202.48"><title>Predicted 53.26% to 55.42%, recalled 53.98% (61 of 113)</title></path>
<path class="pool" d="M244.21,200.00 244.67,200.00"><title>Predicted 55.5% to 55.61%, recalled 54.55% (6 of 11)</title></path>
<path class="pool" d="M244.70,197.70 265.63,197.70"><title>Predicted 55.61% to 60.37%, recalled 55.07% (163 of 296)</title></path>
<path class="pool" d="M265.68,190.27 268.07,190.27"><title>Predicted 60.38% to 60.93%, recalled 56.76% (21 of 37)</title></path>
<path class="pool" d="M268.09,180.22 304.22,180.22"><title>Predicted 60.93% to 69.14%, recalled 59.04% (382 of 647)</title></path>
<path class="pool" d="M304.30,175.47 318.28,175.47"><title>Predicted 69.16% to 72.34%, recalled 60.12% (199 of 331)</title></path>
<path class="pool" d="M318.28,153.92 347.25,153.92"><title>Predicted 72.34% to 78.92%, recalled 65.02% (526 of 809)</title></path>
<path class="pool" d="M347.26,146.67 347.43,146.67"><title>Predicted 78.92% to 78.96%, recalled 66.67% (6 of 9)</title></path>
<path class="pool" d="M347.47,141.94 370.00,141.94"><title>Predicted 78.97% to 84.09%, recalled 67.74% (630 of 930)</title></path>
<path class="pool" d="M370.00,140.80 370.52,140.80"><title>Predicted 84.09% to 84.21%, recalled 68% (17 of 25)</title></path>
<path class="pool" d="M370.57,138.90 379.73,138.90"><title>Predicted 84.22% to 86.3%, recalled 68.43% (362 of 529)</title></path>
<path class="pool" d="M379.75,131.13 385.80,131.13"><title>Predicted 86.31% to 87.68%, recalled 70.2% (318 of 453)</title></path>
<path class="pool" d="M385.82,125.71 386.53,125.71"><title>Predicted 87.69% to 87.85%, recalled 71.43% (35 of 49)</title></path>
<path class="pool" d="M386.56,121.38 398.82,121.38"><title>Predicted 87.85% to 90.64%, recalled 72.41% (798 of 1,102)</title></path>
<path class="pool" d="M398.83,114.66 403.97,114.66"><title>Predicted 90.64% to 91.81%, recalled 73.94% (471 of 637)</title></path>
<path class="pool" d="M403.97,114.07 407.65,114.07"><title>Predicted 91.81% to 92.65%, recalled 74.07% (240 of 324)</title></path>
<path class="pool" d="M407.67,110.00 408.60,110.00"><title>Predicted 92.65% to 92.86%, recalled 75% (6 of 8)</title></path>
</g>
</g>
</g>
</svg>
