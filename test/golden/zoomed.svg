<svg xmlns="http://www.w3.org/2000/svg" width="1100" height="1064" viewBox="0 0 1100 1064" role="img" font-family="Helvetica, Arial, sans-serif" font-size="14" fill="#1f2933">
<title>Are the predictions honest?</title>
<clipPath id="frame"><rect width="440" height="440"/></clipPath>
<rect width="1100" height="1064" fill="white"/>
<text x="80" y="44" font-size="26" font-weight="bold">Are the predictions honest?</text>
<g transform="translate(80 74)" font-size="13">
<path d="M2,0 h24" stroke="#14508c" stroke-width="5.00" stroke-linecap="round"/>
<text x="36" y="4">Recall in each pool</text>
<path d="M190,0 h28" stroke="#5f6b78" stroke-width="1.25" stroke-dasharray="6 4"/>
<text x="226" y="4">Ideal</text>
<rect x="292" y="-7" width="28" height="14" fill="#7fb2e0" opacity="0.55"/>
<text x="328" y="4">95% band for the whole curve</text>
<rect x="540" y="-7" width="28" height="14" fill="#c2381f" opacity="0.45"/>
<text x="576" y="4">Overconfident: band and answers are below the ideal</text>
<rect y="17" width="28" height="14" fill="#8793a1"/>
<text x="36" y="28">Bars count the answers</text>
<rect x="292" y="17" width="28" height="14" fill="#c2381f"/>
<text x="328" y="28">Those in overconfident ranges</text>
<path d="M554,28 l-4,-7 h8 z" fill="#c2381f"/>
<text x="576" y="28">Points at an overconfident range that's too thin to see well</text><rect x="292" y="41" width="28" height="14" fill="#7fb2e0" opacity="0.55" fill-opacity="0.3"/>
<text x="328" y="52">No predictions here</text></g>
<text x="1060" y="44" font-size="12" text-anchor="end" fill="#5f6b78">Seed 1</text>
<g class="short" transform="translate(80 204)">
<text y="-54" font-size="18" font-weight="bold">Short gaps: under 7 days</text>
<text y="-33" fill="#5f6b78">720 answers in 4 pools</text>
<rect width="440" height="440" fill="none" stroke="#e3e7eb"/>
<g font-size="12" fill="#5f6b78"><path d="M0.00,0 V440" stroke="#e3e7eb"/>
<text class="across" x="0.00" y="458" text-anchor="middle">70%</text>
<path d="M73.33,0 V440" stroke="#e3e7eb"/>
<text class="across" x="73.33" y="458" text-anchor="middle">75%</text>
<path d="M146.67,0 V440" stroke="#e3e7eb"/>
<text class="across" x="146.67" y="458" text-anchor="middle">80%</text>
<path d="M220.00,0 V440" stroke="#e3e7eb"/>
<text class="across" x="220.00" y="458" text-anchor="middle">85%</text>
<path d="M293.33,0 V440" stroke="#e3e7eb"/>
<text class="across" x="293.33" y="458" text-anchor="middle">90%</text>
<path d="M366.67,0 V440" stroke="#e3e7eb"/>
<text class="across" x="366.67" y="458" text-anchor="middle">95%</text>
<path d="M440.00,0 V440" stroke="#e3e7eb"/>
<text class="across" x="440.00" y="458" text-anchor="middle">100%</text>
<path d="M0,440.00 H440" stroke="#e3e7eb"/>
<text class="up" x="-8" y="444.00" text-anchor="end">40%</text>
<path d="M0,366.67 H440" stroke="#e3e7eb"/>
<text class="up" x="-8" y="370.67" text-anchor="end">50%</text>
<path d="M0,293.33 H440" stroke="#e3e7eb"/>
<text class="up" x="-8" y="297.33" text-anchor="end">60%</text>
<path d="M0,220.00 H440" stroke="#e3e7eb"/>
<text class="up" x="-8" y="224.00" text-anchor="end">70%</text>
<path d="M0,146.67 H440" stroke="#e3e7eb"/>
<text class="up" x="-8" y="150.67" text-anchor="end">80%</text>
<path d="M0,73.33 H440" stroke="#e3e7eb"/>
<text class="up" x="-8" y="77.33" text-anchor="end">90%</text>
<path d="M0,0.00 H440" stroke="#e3e7eb"/>
<text class="up" x="-8" y="4.00" text-anchor="end">100%</text>
</g>
<text x="220" y="480" text-anchor="middle">Predicted chance of remembering</text>
<text transform="translate(-48 220) rotate(-90)" text-anchor="middle">Actually recalled</text>
<text y="-14" fill="#c2381f">Overconfident in 4 ranges</text>
<g class="overconfident" fill="#c2381f"><title>Overconfident at 75%: 100 answers, shortfall 35.0</title>
<g opacity="0.1"><rect x="70.83" y="0.00" width="5.00" height="440.00"/></g>
<g opacity="0.4" clip-path="url(#frame)"><polygon points="70.83,323.21 75.83,323.21 75.83,182.08 70.83,184.58"/></g>
</g><g class="overconfident" fill="#c2381f"><title>Overconfident at 90%: 200 answers, shortfall 30.0</title>
<g opacity="0.1"><rect x="290.83" y="0.00" width="5.00" height="440.00"/></g>
<g opacity="0.4" clip-path="url(#frame)"><polygon points="290.83,120.21 295.83,120.21 295.83,72.08 290.83,74.58"/></g>
</g><g class="overconfident" fill="#c2381f"><title>Overconfident at 100%: 100 answers, shortfall 8.0</title>
<g opacity="0.1"><rect x="437.50" y="0.00" width="2.50" height="440.00"/></g>
<g opacity="0.4" clip-path="url(#frame)"><polygon points="437.50,12.49 440.00,12.49 440.00,0.00 437.50,1.25"/></g>
<path class="pointer" d="M438.75,-1 l-4,-7 h8 z"/></g>
<g class="band" fill="#7fb2e0" opacity="0.55" clip-path="url(#frame)"><polygon points="-733.33,648.94 -733.33,648.94 -660.00,323.21 -660.00,323.21 70.83,323.21 75.83,323.21 88.00,120.52 88.00,120.52 290.83,120.21 295.83,120.21 308.00,12.49 308.00,12.49 437.50,12.49 440.00,12.49 440.00,89.33 437.50,89.33 308.00,91.17 308.00,91.17 295.83,229.60 290.83,229.60 88.00,251.89 88.00,251.89 75.83,498.30 70.83,498.30 -660.00,511.54 -660.00,511.54 -733.33,733.33 -733.33,733.33" fill-opacity="0.3"/>
<clipPath id="plain0"><rect x="70.83" width="19.67" height="440"/><rect x="290.83" width="19.67" height="440"/><rect x="435.00" width="5.00" height="440"/></clipPath>
<polygon points="-733.33,648.94 -733.33,648.94 -660.00,323.21 -660.00,323.21 70.83,323.21 75.83,323.21 88.00,120.52 88.00,120.52 290.83,120.21 295.83,120.21 308.00,12.49 308.00,12.49 437.50,12.49 440.00,12.49 440.00,89.33 437.50,89.33 308.00,91.17 308.00,91.17 295.83,229.60 290.83,229.60 88.00,251.89 88.00,251.89 75.83,498.30 70.83,498.30 -660.00,511.54 -660.00,511.54 -733.33,733.33 -733.33,733.33" clip-path="url(#plain0)"/></g>
<path class="ideal" d="M0.00,220.00 L440.00,0.00" stroke="#5f6b78" stroke-width="1.25" stroke-dasharray="6 4"/>
<g fill="none" stroke="#14508c" stroke-linecap="round" stroke-linejoin="round">
<polyline class="curve" points="-733.33,733.33 -733.33,733.33 -660.00,412.50 75.83,412.50 88.00,171.11 295.83,171.11 308.00,40.33 440.00,40.33" stroke-width="1.25" clip-path="url(#frame)"/>
<g stroke-width="5.00"><path class="pool" d="M0.00,412.50 73.33,412.50"><title>Predicted 25% to 75%, recalled 43.75% (70 of 160)</title></path>
<path class="pool" d="M88.00,171.11 293.33,171.11"><title>Predicted 76% to 90%, recalled 76.67% (230 of 300)</title></path>
<path class="pool" d="M308.00,40.33 440.00,40.33"><title>Predicted 91% to 100%, recalled 94.5% (189 of 200)</title></path>
</g>
</g>
<g transform="translate(0 558)">
<g class="bar" transform="translate(0.50 0)"><title>Predicted 70% to under 70.6%: 0 answers, 0 in overconfident ranges</title>
<rect y="-50" width="7.80" height="50" fill-opacity="0"/>
<rect y="0.00" width="7.80" height="0.00" fill="#8793a1"/>
<rect y="0.00" width="7.80" height="0.00" fill="#c2381f"/></g>
<g class="bar" transform="translate(9.30 0)"><title>Predicted 70.6% to under 71.2%: 0 answers, 0 in overconfident ranges</title>
<rect y="-50" width="7.80" height="50" fill-opacity="0"/>
<rect y="0.00" width="7.80" height="0.00" fill="#8793a1"/>
<rect y="0.00" width="7.80" height="0.00" fill="#c2381f"/></g>
<g class="bar" transform="translate(18.10 0)"><title>Predicted 71.2% to under 71.8%: 0 answers, 0 in overconfident ranges</title>
<rect y="-50" width="7.80" height="50" fill-opacity="0"/>
<rect y="0.00" width="7.80" height="0.00" fill="#8793a1"/>
<rect y="0.00" width="7.80" height="0.00" fill="#c2381f"/></g>
<g class="bar" transform="translate(26.90 0)"><title>Predicted 71.8% to under 72.4%: 0 answers, 0 in overconfident ranges</title>
<rect y="-50" width="7.80" height="50" fill-opacity="0"/>
<rect y="0.00" width="7.80" height="0.00" fill="#8793a1"/>
<rect y="0.00" width="7.80" height="0.00" fill="#c2381f"/></g>
<g class="bar" transform="translate(35.70 0)"><title>Predicted 72.4% to under 73%: 0 answers, 0 in overconfident ranges</title>
<rect y="-50" width="7.80" height="50" fill-opacity="0"/>
<rect y="0.00" width="7.80" height="0.00" fill="#8793a1"/>
<rect y="0.00" width="7.80" height="0.00" fill="#c2381f"/></g>
<g class="bar" transform="translate(44.50 0)"><title>Predicted 73% to under 73.6%: 0 answers, 0 in overconfident ranges</title>
<rect y="-50" width="7.80" height="50" fill-opacity="0"/>
<rect y="0.00" width="7.80" height="0.00" fill="#8793a1"/>
<rect y="0.00" width="7.80" height="0.00" fill="#c2381f"/></g>
<g class="bar" transform="translate(53.30 0)"><title>Predicted 73.6% to under 74.2%: 0 answers, 0 in overconfident ranges</title>
<rect y="-50" width="7.80" height="50" fill-opacity="0"/>
<rect y="0.00" width="7.80" height="0.00" fill="#8793a1"/>
<rect y="0.00" width="7.80" height="0.00" fill="#c2381f"/></g>
<g class="bar" transform="translate(62.10 0)"><title>Predicted 74.2% to under 74.8%: 0 answers, 0 in overconfident ranges</title>
<rect y="-50" width="7.80" height="50" fill-opacity="0"/>
<rect y="0.00" width="7.80" height="0.00" fill="#8793a1"/>
<rect y="0.00" width="7.80" height="0.00" fill="#c2381f"/></g>
<g class="bar" transform="translate(70.90 0)"><title>Predicted 74.8% to under 75.4%: 100 answers, 100 in overconfident ranges</title>
<rect y="-50" width="7.80" height="50" fill-opacity="0"/>
<rect y="-25.00" width="7.80" height="25.00" fill="#8793a1"/>
<rect y="-25.00" width="7.80" height="25.00" fill="#c2381f"/></g>
<g class="bar" transform="translate(79.70 0)"><title>Predicted 75.4% to under 76%: 0 answers, 0 in overconfident ranges</title>
<rect y="-50" width="7.80" height="50" fill-opacity="0"/>
<rect y="0.00" width="7.80" height="0.00" fill="#8793a1"/>
<rect y="0.00" width="7.80" height="0.00" fill="#c2381f"/></g>
<g class="bar" transform="translate(88.50 0)"><title>Predicted 76% to under 76.6%: 100 answers, 0 in overconfident ranges</title>
<rect y="-50" width="7.80" height="50" fill-opacity="0"/>
<rect y="-25.00" width="7.80" height="25.00" fill="#8793a1"/>
<rect y="0.00" width="7.80" height="0.00" fill="#c2381f"/></g>
<g class="bar" transform="translate(97.30 0)"><title>Predicted 76.6% to under 77.2%: 0 answers, 0 in overconfident ranges</title>
<rect y="-50" width="7.80" height="50" fill-opacity="0"/>
<rect y="0.00" width="7.80" height="0.00" fill="#8793a1"/>
<rect y="0.00" width="7.80" height="0.00" fill="#c2381f"/></g>
<g class="bar" transform="translate(106.10 0)"><title>Predicted 77.2% to under 77.8%: 0 answers, 0 in overconfident ranges</title>
<rect y="-50" width="7.80" height="50" fill-opacity="0"/>
<rect y="0.00" width="7.80" height="0.00" fill="#8793a1"/>
<rect y="0.00" width="7.80" height="0.00" fill="#c2381f"/></g>
<g class="bar" transform="translate(114.90 0)"><title>Predicted 77.8% to under 78.4%: 0 answers, 0 in overconfident ranges</title>
<rect y="-50" width="7.80" height="50" fill-opacity="0"/>
<rect y="0.00" width="7.80" height="0.00" fill="#8793a1"/>
<rect y="0.00" width="7.80" height="0.00" fill="#c2381f"/></g>
<g class="bar" transform="translate(123.70 0)"><title>Predicted 78.4% to under 79%: 0 answers, 0 in overconfident ranges</title>
<rect y="-50" width="7.80" height="50" fill-opacity="0"/>
<rect y="0.00" width="7.80" height="0.00" fill="#8793a1"/>
<rect y="0.00" width="7.80" height="0.00" fill="#c2381f"/></g>
<g class="bar" transform="translate(132.50 0)"><title>Predicted 79% to under 79.6%: 0 answers, 0 in overconfident ranges</title>
<rect y="-50" width="7.80" height="50" fill-opacity="0"/>
<rect y="0.00" width="7.80" height="0.00" fill="#8793a1"/>
<rect y="0.00" width="7.80" height="0.00" fill="#c2381f"/></g>
<g class="bar" transform="translate(141.30 0)"><title>Predicted 79.6% to under 80.2%: 0 answers, 0 in overconfident ranges</title>
<rect y="-50" width="7.80" height="50" fill-opacity="0"/>
<rect y="0.00" width="7.80" height="0.00" fill="#8793a1"/>
<rect y="0.00" width="7.80" height="0.00" fill="#c2381f"/></g>
<g class="bar" transform="translate(150.10 0)"><title>Predicted 80.2% to under 80.8%: 0 answers, 0 in overconfident ranges</title>
<rect y="-50" width="7.80" height="50" fill-opacity="0"/>
<rect y="0.00" width="7.80" height="0.00" fill="#8793a1"/>
<rect y="0.00" width="7.80" height="0.00" fill="#c2381f"/></g>
<g class="bar" transform="translate(158.90 0)"><title>Predicted 80.8% to under 81.4%: 0 answers, 0 in overconfident ranges</title>
<rect y="-50" width="7.80" height="50" fill-opacity="0"/>
<rect y="0.00" width="7.80" height="0.00" fill="#8793a1"/>
<rect y="0.00" width="7.80" height="0.00" fill="#c2381f"/></g>
<g class="bar" transform="translate(167.70 0)"><title>Predicted 81.4% to under 82%: 0 answers, 0 in overconfident ranges</title>
<rect y="-50" width="7.80" height="50" fill-opacity="0"/>
<rect y="0.00" width="7.80" height="0.00" fill="#8793a1"/>
<rect y="0.00" width="7.80" height="0.00" fill="#c2381f"/></g>
<g class="bar" transform="translate(176.50 0)"><title>Predicted 82% to under 82.6%: 0 answers, 0 in overconfident ranges</title>
<rect y="-50" width="7.80" height="50" fill-opacity="0"/>
<rect y="0.00" width="7.80" height="0.00" fill="#8793a1"/>
<rect y="0.00" width="7.80" height="0.00" fill="#c2381f"/></g>
<g class="bar" transform="translate(185.30 0)"><title>Predicted 82.6% to under 83.2%: 0 answers, 0 in overconfident ranges</title>
<rect y="-50" width="7.80" height="50" fill-opacity="0"/>
<rect y="0.00" width="7.80" height="0.00" fill="#8793a1"/>
<rect y="0.00" width="7.80" height="0.00" fill="#c2381f"/></g>
<g class="bar" transform="translate(194.10 0)"><title>Predicted 83.2% to under 83.8%: 0 answers, 0 in overconfident ranges</title>
<rect y="-50" width="7.80" height="50" fill-opacity="0"/>
<rect y="0.00" width="7.80" height="0.00" fill="#8793a1"/>
<rect y="0.00" width="7.80" height="0.00" fill="#c2381f"/></g>
<g class="bar" transform="translate(202.90 0)"><title>Predicted 83.8% to under 84.4%: 0 answers, 0 in overconfident ranges</title>
<rect y="-50" width="7.80" height="50" fill-opacity="0"/>
<rect y="0.00" width="7.80" height="0.00" fill="#8793a1"/>
<rect y="0.00" width="7.80" height="0.00" fill="#c2381f"/></g>
<g class="bar" transform="translate(211.70 0)"><title>Predicted 84.4% to under 85%: 0 answers, 0 in overconfident ranges</title>
<rect y="-50" width="7.80" height="50" fill-opacity="0"/>
<rect y="0.00" width="7.80" height="0.00" fill="#8793a1"/>
<rect y="0.00" width="7.80" height="0.00" fill="#c2381f"/></g>
<g class="bar" transform="translate(220.50 0)"><title>Predicted 85% to under 85.6%: 0 answers, 0 in overconfident ranges</title>
<rect y="-50" width="7.80" height="50" fill-opacity="0"/>
<rect y="0.00" width="7.80" height="0.00" fill="#8793a1"/>
<rect y="0.00" width="7.80" height="0.00" fill="#c2381f"/></g>
<g class="bar" transform="translate(229.30 0)"><title>Predicted 85.6% to under 86.2%: 0 answers, 0 in overconfident ranges</title>
<rect y="-50" width="7.80" height="50" fill-opacity="0"/>
<rect y="0.00" width="7.80" height="0.00" fill="#8793a1"/>
<rect y="0.00" width="7.80" height="0.00" fill="#c2381f"/></g>
<g class="bar" transform="translate(238.10 0)"><title>Predicted 86.2% to under 86.8%: 0 answers, 0 in overconfident ranges</title>
<rect y="-50" width="7.80" height="50" fill-opacity="0"/>
<rect y="0.00" width="7.80" height="0.00" fill="#8793a1"/>
<rect y="0.00" width="7.80" height="0.00" fill="#c2381f"/></g>
<g class="bar" transform="translate(246.90 0)"><title>Predicted 86.8% to under 87.4%: 0 answers, 0 in overconfident ranges</title>
<rect y="-50" width="7.80" height="50" fill-opacity="0"/>
<rect y="0.00" width="7.80" height="0.00" fill="#8793a1"/>
<rect y="0.00" width="7.80" height="0.00" fill="#c2381f"/></g>
<g class="bar" transform="translate(255.70 0)"><title>Predicted 87.4% to under 88%: 0 answers, 0 in overconfident ranges</title>
<rect y="-50" width="7.80" height="50" fill-opacity="0"/>
<rect y="0.00" width="7.80" height="0.00" fill="#8793a1"/>
<rect y="0.00" width="7.80" height="0.00" fill="#c2381f"/></g>
<g class="bar" transform="translate(264.50 0)"><title>Predicted 88% to under 88.6%: 0 answers, 0 in overconfident ranges</title>
<rect y="-50" width="7.80" height="50" fill-opacity="0"/>
<rect y="0.00" width="7.80" height="0.00" fill="#8793a1"/>
<rect y="0.00" width="7.80" height="0.00" fill="#c2381f"/></g>
<g class="bar" transform="translate(273.30 0)"><title>Predicted 88.6% to under 89.2%: 0 answers, 0 in overconfident ranges</title>
<rect y="-50" width="7.80" height="50" fill-opacity="0"/>
<rect y="0.00" width="7.80" height="0.00" fill="#8793a1"/>
<rect y="0.00" width="7.80" height="0.00" fill="#c2381f"/></g>
<g class="bar" transform="translate(282.10 0)"><title>Predicted 89.2% to under 89.8%: 0 answers, 0 in overconfident ranges</title>
<rect y="-50" width="7.80" height="50" fill-opacity="0"/>
<rect y="0.00" width="7.80" height="0.00" fill="#8793a1"/>
<rect y="0.00" width="7.80" height="0.00" fill="#c2381f"/></g>
<g class="bar" transform="translate(290.90 0)"><title>Predicted 89.8% to under 90.4%: 200 answers, 200 in overconfident ranges</title>
<rect y="-50" width="7.80" height="50" fill-opacity="0"/>
<rect y="-50.00" width="7.80" height="50.00" fill="#8793a1"/>
<rect y="-50.00" width="7.80" height="50.00" fill="#c2381f"/></g>
<g class="bar" transform="translate(299.70 0)"><title>Predicted 90.4% to under 91%: 0 answers, 0 in overconfident ranges</title>
<rect y="-50" width="7.80" height="50" fill-opacity="0"/>
<rect y="0.00" width="7.80" height="0.00" fill="#8793a1"/>
<rect y="0.00" width="7.80" height="0.00" fill="#c2381f"/></g>
<g class="bar" transform="translate(308.50 0)"><title>Predicted 91% to under 91.6%: 100 answers, 0 in overconfident ranges</title>
<rect y="-50" width="7.80" height="50" fill-opacity="0"/>
<rect y="-25.00" width="7.80" height="25.00" fill="#8793a1"/>
<rect y="0.00" width="7.80" height="0.00" fill="#c2381f"/></g>
<g class="bar" transform="translate(317.30 0)"><title>Predicted 91.6% to under 92.2%: 0 answers, 0 in overconfident ranges</title>
<rect y="-50" width="7.80" height="50" fill-opacity="0"/>
<rect y="0.00" width="7.80" height="0.00" fill="#8793a1"/>
<rect y="0.00" width="7.80" height="0.00" fill="#c2381f"/></g>
<g class="bar" transform="translate(326.10 0)"><title>Predicted 92.2% to under 92.8%: 0 answers, 0 in overconfident ranges</title>
<rect y="-50" width="7.80" height="50" fill-opacity="0"/>
<rect y="0.00" width="7.80" height="0.00" fill="#8793a1"/>
<rect y="0.00" width="7.80" height="0.00" fill="#c2381f"/></g>
<g class="bar" transform="translate(334.90 0)"><title>Predicted 92.8% to under 93.4%: 0 answers, 0 in overconfident ranges</title>
<rect y="-50" width="7.80" height="50" fill-opacity="0"/>
<rect y="0.00" width="7.80" height="0.00" fill="#8793a1"/>
<rect y="0.00" width="7.80" height="0.00" fill="#c2381f"/></g>
<g class="bar" transform="translate(343.70 0)"><title>Predicted 93.4% to under 94%: 0 answers, 0 in overconfident ranges</title>
<rect y="-50" width="7.80" height="50" fill-opacity="0"/>
<rect y="0.00" width="7.80" height="0.00" fill="#8793a1"/>
<rect y="0.00" width="7.80" height="0.00" fill="#c2381f"/></g>
<g class="bar" transform="translate(352.50 0)"><title>Predicted 94% to under 94.6%: 0 answers, 0 in overconfident ranges</title>
<rect y="-50" width="7.80" height="50" fill-opacity="0"/>
<rect y="0.00" width="7.80" height="0.00" fill="#8793a1"/>
<rect y="0.00" width="7.80" height="0.00" fill="#c2381f"/></g>
<g class="bar" transform="translate(361.30 0)"><title>Predicted 94.6% to under 95.2%: 0 answers, 0 in overconfident ranges</title>
<rect y="-50" width="7.80" height="50" fill-opacity="0"/>
<rect y="0.00" width="7.80" height="0.00" fill="#8793a1"/>
<rect y="0.00" width="7.80" height="0.00" fill="#c2381f"/></g>
<g class="bar" transform="translate(370.10 0)"><title>Predicted 95.2% to under 95.8%: 0 answers, 0 in overconfident ranges</title>
<rect y="-50" width="7.80" height="50" fill-opacity="0"/>
<rect y="0.00" width="7.80" height="0.00" fill="#8793a1"/>
<rect y="0.00" width="7.80" height="0.00" fill="#c2381f"/></g>
<g class="bar" transform="translate(378.90 0)"><title>Predicted 95.8% to under 96.4%: 0 answers, 0 in overconfident ranges</title>
<rect y="-50" width="7.80" height="50" fill-opacity="0"/>
<rect y="0.00" width="7.80" height="0.00" fill="#8793a1"/>
<rect y="0.00" width="7.80" height="0.00" fill="#c2381f"/></g>
<g class="bar" transform="translate(387.70 0)"><title>Predicted 96.4% to under 97%: 0 answers, 0 in overconfident ranges</title>
<rect y="-50" width="7.80" height="50" fill-opacity="0"/>
<rect y="0.00" width="7.80" height="0.00" fill="#8793a1"/>
<rect y="0.00" width="7.80" height="0.00" fill="#c2381f"/></g>
<g class="bar" transform="translate(396.50 0)"><title>Predicted 97% to under 97.6%: 0 answers, 0 in overconfident ranges</title>
<rect y="-50" width="7.80" height="50" fill-opacity="0"/>
<rect y="0.00" width="7.80" height="0.00" fill="#8793a1"/>
<rect y="0.00" width="7.80" height="0.00" fill="#c2381f"/></g>
<g class="bar" transform="translate(405.30 0)"><title>Predicted 97.6% to under 98.2%: 0 answers, 0 in overconfident ranges</title>
<rect y="-50" width="7.80" height="50" fill-opacity="0"/>
<rect y="0.00" width="7.80" height="0.00" fill="#8793a1"/>
<rect y="0.00" width="7.80" height="0.00" fill="#c2381f"/></g>
<g class="bar" transform="translate(414.10 0)"><title>Predicted 98.2% to under 98.8%: 0 answers, 0 in overconfident ranges</title>
<rect y="-50" width="7.80" height="50" fill-opacity="0"/>
<rect y="0.00" width="7.80" height="0.00" fill="#8793a1"/>
<rect y="0.00" width="7.80" height="0.00" fill="#c2381f"/></g>
<g class="bar" transform="translate(422.90 0)"><title>Predicted 98.8% to under 99.4%: 0 answers, 0 in overconfident ranges</title>
<rect y="-50" width="7.80" height="50" fill-opacity="0"/>
<rect y="0.00" width="7.80" height="0.00" fill="#8793a1"/>
<rect y="0.00" width="7.80" height="0.00" fill="#c2381f"/></g>
<g class="bar" transform="translate(431.70 0)"><title>Predicted 99.4% to 100%: 100 answers, 100 in overconfident ranges</title>
<rect y="-50" width="7.80" height="50" fill-opacity="0"/>
<rect y="-25.00" width="7.80" height="25.00" fill="#8793a1"/>
<rect y="-25.00" width="7.80" height="25.00" fill="#c2381f"/></g>

<path d="M0,0.5 H440" stroke="#e3e7eb"/>
<text class="tallest" x="299.20" y="-55" text-anchor="end" font-size="12">200 answers</text>
</g>
<g><text class="caption" y="582" font-weight="normal" fill="#1f2933">600 of 720 answers in view</text></g>
<g><title>Overconfident at 20%: 60 answers, shortfall 12.0</title><text class="caption" y="602" font-weight="normal" fill="#c2381f">1 overconfident range wholly outside the view</text></g>
<g><text class="caption" y="632" font-weight="bold" fill="#1f2933">All answers together</text></g>
<g><text class="caption" y="652" font-weight="normal" fill="#1f2933">Mean prediction 76.25%, recall 67.92%</text></g>
<g><text class="caption" y="672" font-weight="normal" fill="#1f2933">Shortfall 60.0, give or take 18.3 for luck</text></g>
<g><text class="caption" y="702" font-weight="bold" fill="#1f2933">The 3 ranges of greatest shortfall, out of 4</text></g>
<g><text class="caption" y="722" font-weight="normal" fill="#c2381f">75%: 100 answers, shortfall 35.0</text></g>
<g><text class="caption" y="742" font-weight="normal" fill="#c2381f">90%: 200 answers, shortfall 30.0</text></g>
<g><text class="caption" y="762" font-weight="normal" fill="#c2381f">20%: 60 answers, shortfall 12.0</text></g>
</g>
<g class="long" transform="translate(620 204)">
<text y="-54" font-size="18" font-weight="bold">Long gaps: 7 days or more</text>
<text y="-33" fill="#5f6b78">20 answers in 1 pool</text>
<rect width="440" height="440" fill="none" stroke="#e3e7eb"/>
<g font-size="12" fill="#5f6b78"><path d="M0.00,0 V440" stroke="#e3e7eb"/>
<text class="across" x="0.00" y="458" text-anchor="middle">70%</text>
<path d="M73.33,0 V440" stroke="#e3e7eb"/>
<text class="across" x="73.33" y="458" text-anchor="middle">75%</text>
<path d="M146.67,0 V440" stroke="#e3e7eb"/>
<text class="across" x="146.67" y="458" text-anchor="middle">80%</text>
<path d="M220.00,0 V440" stroke="#e3e7eb"/>
<text class="across" x="220.00" y="458" text-anchor="middle">85%</text>
<path d="M293.33,0 V440" stroke="#e3e7eb"/>
<text class="across" x="293.33" y="458" text-anchor="middle">90%</text>
<path d="M366.67,0 V440" stroke="#e3e7eb"/>
<text class="across" x="366.67" y="458" text-anchor="middle">95%</text>
<path d="M440.00,0 V440" stroke="#e3e7eb"/>
<text class="across" x="440.00" y="458" text-anchor="middle">100%</text>
<path d="M0,440.00 H440" stroke="#e3e7eb"/>
<text class="up" x="-8" y="444.00" text-anchor="end">40%</text>
<path d="M0,366.67 H440" stroke="#e3e7eb"/>
<text class="up" x="-8" y="370.67" text-anchor="end">50%</text>
<path d="M0,293.33 H440" stroke="#e3e7eb"/>
<text class="up" x="-8" y="297.33" text-anchor="end">60%</text>
<path d="M0,220.00 H440" stroke="#e3e7eb"/>
<text class="up" x="-8" y="224.00" text-anchor="end">70%</text>
<path d="M0,146.67 H440" stroke="#e3e7eb"/>
<text class="up" x="-8" y="150.67" text-anchor="end">80%</text>
<path d="M0,73.33 H440" stroke="#e3e7eb"/>
<text class="up" x="-8" y="77.33" text-anchor="end">90%</text>
<path d="M0,0.00 H440" stroke="#e3e7eb"/>
<text class="up" x="-8" y="4.00" text-anchor="end">100%</text>
</g>
<text x="220" y="480" text-anchor="middle">Predicted chance of remembering</text>
<text transform="translate(-48 220) rotate(-90)" text-anchor="middle">Actually recalled</text>
<text y="-14" fill="#5f6b78">No range is clearly overconfident</text>

<g class="band" fill="#7fb2e0" opacity="0.55" clip-path="url(#frame)"><polygon points="144.17,28.93 149.17,28.93 149.17,339.45 144.17,339.45"/></g>
<path class="ideal" d="M0.00,220.00 L440.00,0.00" stroke="#5f6b78" stroke-width="1.25" stroke-dasharray="6 4"/>
<g fill="none" stroke="#14508c" stroke-linecap="round" stroke-linejoin="round">
<polyline class="curve" points="144.17,146.67 149.17,146.67" stroke-width="1.25" clip-path="url(#frame)"/>
<g stroke-width="5.00"><path class="pool" d="M146.67,146.67 146.67,146.67"><title>Predicted 80%, recalled 80% (16 of 20)</title></path>
</g>
</g>
<g transform="translate(0 558)">
<g class="bar" transform="translate(0.50 0)"><title>Predicted 70% to under 70.6%: 0 answers, 0 in overconfident ranges</title>
<rect y="-50" width="7.80" height="50" fill-opacity="0"/>
<rect y="0.00" width="7.80" height="0.00" fill="#8793a1"/>
<rect y="0.00" width="7.80" height="0.00" fill="#c2381f"/></g>
<g class="bar" transform="translate(9.30 0)"><title>Predicted 70.6% to under 71.2%: 0 answers, 0 in overconfident ranges</title>
<rect y="-50" width="7.80" height="50" fill-opacity="0"/>
<rect y="0.00" width="7.80" height="0.00" fill="#8793a1"/>
<rect y="0.00" width="7.80" height="0.00" fill="#c2381f"/></g>
<g class="bar" transform="translate(18.10 0)"><title>Predicted 71.2% to under 71.8%: 0 answers, 0 in overconfident ranges</title>
<rect y="-50" width="7.80" height="50" fill-opacity="0"/>
<rect y="0.00" width="7.80" height="0.00" fill="#8793a1"/>
<rect y="0.00" width="7.80" height="0.00" fill="#c2381f"/></g>
<g class="bar" transform="translate(26.90 0)"><title>Predicted 71.8% to under 72.4%: 0 answers, 0 in overconfident ranges</title>
<rect y="-50" width="7.80" height="50" fill-opacity="0"/>
<rect y="0.00" width="7.80" height="0.00" fill="#8793a1"/>
<rect y="0.00" width="7.80" height="0.00" fill="#c2381f"/></g>
<g class="bar" transform="translate(35.70 0)"><title>Predicted 72.4% to under 73%: 0 answers, 0 in overconfident ranges</title>
<rect y="-50" width="7.80" height="50" fill-opacity="0"/>
<rect y="0.00" width="7.80" height="0.00" fill="#8793a1"/>
<rect y="0.00" width="7.80" height="0.00" fill="#c2381f"/></g>
<g class="bar" transform="translate(44.50 0)"><title>Predicted 73% to under 73.6%: 0 answers, 0 in overconfident ranges</title>
<rect y="-50" width="7.80" height="50" fill-opacity="0"/>
<rect y="0.00" width="7.80" height="0.00" fill="#8793a1"/>
<rect y="0.00" width="7.80" height="0.00" fill="#c2381f"/></g>
<g class="bar" transform="translate(53.30 0)"><title>Predicted 73.6% to under 74.2%: 0 answers, 0 in overconfident ranges</title>
<rect y="-50" width="7.80" height="50" fill-opacity="0"/>
<rect y="0.00" width="7.80" height="0.00" fill="#8793a1"/>
<rect y="0.00" width="7.80" height="0.00" fill="#c2381f"/></g>
<g class="bar" transform="translate(62.10 0)"><title>Predicted 74.2% to under 74.8%: 0 answers, 0 in overconfident ranges</title>
<rect y="-50" width="7.80" height="50" fill-opacity="0"/>
<rect y="0.00" width="7.80" height="0.00" fill="#8793a1"/>
<rect y="0.00" width="7.80" height="0.00" fill="#c2381f"/></g>
<g class="bar" transform="translate(70.90 0)"><title>Predicted 74.8% to under 75.4%: 0 answers, 0 in overconfident ranges</title>
<rect y="-50" width="7.80" height="50" fill-opacity="0"/>
<rect y="0.00" width="7.80" height="0.00" fill="#8793a1"/>
<rect y="0.00" width="7.80" height="0.00" fill="#c2381f"/></g>
<g class="bar" transform="translate(79.70 0)"><title>Predicted 75.4% to under 76%: 0 answers, 0 in overconfident ranges</title>
<rect y="-50" width="7.80" height="50" fill-opacity="0"/>
<rect y="0.00" width="7.80" height="0.00" fill="#8793a1"/>
<rect y="0.00" width="7.80" height="0.00" fill="#c2381f"/></g>
<g class="bar" transform="translate(88.50 0)"><title>Predicted 76% to under 76.6%: 0 answers, 0 in overconfident ranges</title>
<rect y="-50" width="7.80" height="50" fill-opacity="0"/>
<rect y="0.00" width="7.80" height="0.00" fill="#8793a1"/>
<rect y="0.00" width="7.80" height="0.00" fill="#c2381f"/></g>
<g class="bar" transform="translate(97.30 0)"><title>Predicted 76.6% to under 77.2%: 0 answers, 0 in overconfident ranges</title>
<rect y="-50" width="7.80" height="50" fill-opacity="0"/>
<rect y="0.00" width="7.80" height="0.00" fill="#8793a1"/>
<rect y="0.00" width="7.80" height="0.00" fill="#c2381f"/></g>
<g class="bar" transform="translate(106.10 0)"><title>Predicted 77.2% to under 77.8%: 0 answers, 0 in overconfident ranges</title>
<rect y="-50" width="7.80" height="50" fill-opacity="0"/>
<rect y="0.00" width="7.80" height="0.00" fill="#8793a1"/>
<rect y="0.00" width="7.80" height="0.00" fill="#c2381f"/></g>
<g class="bar" transform="translate(114.90 0)"><title>Predicted 77.8% to under 78.4%: 0 answers, 0 in overconfident ranges</title>
<rect y="-50" width="7.80" height="50" fill-opacity="0"/>
<rect y="0.00" width="7.80" height="0.00" fill="#8793a1"/>
<rect y="0.00" width="7.80" height="0.00" fill="#c2381f"/></g>
<g class="bar" transform="translate(123.70 0)"><title>Predicted 78.4% to under 79%: 0 answers, 0 in overconfident ranges</title>
<rect y="-50" width="7.80" height="50" fill-opacity="0"/>
<rect y="0.00" width="7.80" height="0.00" fill="#8793a1"/>
<rect y="0.00" width="7.80" height="0.00" fill="#c2381f"/></g>
<g class="bar" transform="translate(132.50 0)"><title>Predicted 79% to under 79.6%: 0 answers, 0 in overconfident ranges</title>
<rect y="-50" width="7.80" height="50" fill-opacity="0"/>
<rect y="0.00" width="7.80" height="0.00" fill="#8793a1"/>
<rect y="0.00" width="7.80" height="0.00" fill="#c2381f"/></g>
<g class="bar" transform="translate(141.30 0)"><title>Predicted 79.6% to under 80.2%: 20 answers, 0 in overconfident ranges</title>
<rect y="-50" width="7.80" height="50" fill-opacity="0"/>
<rect y="-50.00" width="7.80" height="50.00" fill="#8793a1"/>
<rect y="0.00" width="7.80" height="0.00" fill="#c2381f"/></g>
<g class="bar" transform="translate(150.10 0)"><title>Predicted 80.2% to under 80.8%: 0 answers, 0 in overconfident ranges</title>
<rect y="-50" width="7.80" height="50" fill-opacity="0"/>
<rect y="0.00" width="7.80" height="0.00" fill="#8793a1"/>
<rect y="0.00" width="7.80" height="0.00" fill="#c2381f"/></g>
<g class="bar" transform="translate(158.90 0)"><title>Predicted 80.8% to under 81.4%: 0 answers, 0 in overconfident ranges</title>
<rect y="-50" width="7.80" height="50" fill-opacity="0"/>
<rect y="0.00" width="7.80" height="0.00" fill="#8793a1"/>
<rect y="0.00" width="7.80" height="0.00" fill="#c2381f"/></g>
<g class="bar" transform="translate(167.70 0)"><title>Predicted 81.4% to under 82%: 0 answers, 0 in overconfident ranges</title>
<rect y="-50" width="7.80" height="50" fill-opacity="0"/>
<rect y="0.00" width="7.80" height="0.00" fill="#8793a1"/>
<rect y="0.00" width="7.80" height="0.00" fill="#c2381f"/></g>
<g class="bar" transform="translate(176.50 0)"><title>Predicted 82% to under 82.6%: 0 answers, 0 in overconfident ranges</title>
<rect y="-50" width="7.80" height="50" fill-opacity="0"/>
<rect y="0.00" width="7.80" height="0.00" fill="#8793a1"/>
<rect y="0.00" width="7.80" height="0.00" fill="#c2381f"/></g>
<g class="bar" transform="translate(185.30 0)"><title>Predicted 82.6% to under 83.2%: 0 answers, 0 in overconfident ranges</title>
<rect y="-50" width="7.80" height="50" fill-opacity="0"/>
<rect y="0.00" width="7.80" height="0.00" fill="#8793a1"/>
<rect y="0.00" width="7.80" height="0.00" fill="#c2381f"/></g>
<g class="bar" transform="translate(194.10 0)"><title>Predicted 83.2% to under 83.8%: 0 answers, 0 in overconfident ranges</title>
<rect y="-50" width="7.80" height="50" fill-opacity="0"/>
<rect y="0.00" width="7.80" height="0.00" fill="#8793a1"/>
<rect y="0.00" width="7.80" height="0.00" fill="#c2381f"/></g>
<g class="bar" transform="translate(202.90 0)"><title>Predicted 83.8% to under 84.4%: 0 answers, 0 in overconfident ranges</title>
<rect y="-50" width="7.80" height="50" fill-opacity="0"/>
<rect y="0.00" width="7.80" height="0.00" fill="#8793a1"/>
<rect y="0.00" width="7.80" height="0.00" fill="#c2381f"/></g>
<g class="bar" transform="translate(211.70 0)"><title>Predicted 84.4% to under 85%: 0 answers, 0 in overconfident ranges</title>
<rect y="-50" width="7.80" height="50" fill-opacity="0"/>
<rect y="0.00" width="7.80" height="0.00" fill="#8793a1"/>
<rect y="0.00" width="7.80" height="0.00" fill="#c2381f"/></g>
<g class="bar" transform="translate(220.50 0)"><title>Predicted 85% to under 85.6%: 0 answers, 0 in overconfident ranges</title>
<rect y="-50" width="7.80" height="50" fill-opacity="0"/>
<rect y="0.00" width="7.80" height="0.00" fill="#8793a1"/>
<rect y="0.00" width="7.80" height="0.00" fill="#c2381f"/></g>
<g class="bar" transform="translate(229.30 0)"><title>Predicted 85.6% to under 86.2%: 0 answers, 0 in overconfident ranges</title>
<rect y="-50" width="7.80" height="50" fill-opacity="0"/>
<rect y="0.00" width="7.80" height="0.00" fill="#8793a1"/>
<rect y="0.00" width="7.80" height="0.00" fill="#c2381f"/></g>
<g class="bar" transform="translate(238.10 0)"><title>Predicted 86.2% to under 86.8%: 0 answers, 0 in overconfident ranges</title>
<rect y="-50" width="7.80" height="50" fill-opacity="0"/>
<rect y="0.00" width="7.80" height="0.00" fill="#8793a1"/>
<rect y="0.00" width="7.80" height="0.00" fill="#c2381f"/></g>
<g class="bar" transform="translate(246.90 0)"><title>Predicted 86.8% to under 87.4%: 0 answers, 0 in overconfident ranges</title>
<rect y="-50" width="7.80" height="50" fill-opacity="0"/>
<rect y="0.00" width="7.80" height="0.00" fill="#8793a1"/>
<rect y="0.00" width="7.80" height="0.00" fill="#c2381f"/></g>
<g class="bar" transform="translate(255.70 0)"><title>Predicted 87.4% to under 88%: 0 answers, 0 in overconfident ranges</title>
<rect y="-50" width="7.80" height="50" fill-opacity="0"/>
<rect y="0.00" width="7.80" height="0.00" fill="#8793a1"/>
<rect y="0.00" width="7.80" height="0.00" fill="#c2381f"/></g>
<g class="bar" transform="translate(264.50 0)"><title>Predicted 88% to under 88.6%: 0 answers, 0 in overconfident ranges</title>
<rect y="-50" width="7.80" height="50" fill-opacity="0"/>
<rect y="0.00" width="7.80" height="0.00" fill="#8793a1"/>
<rect y="0.00" width="7.80" height="0.00" fill="#c2381f"/></g>
<g class="bar" transform="translate(273.30 0)"><title>Predicted 88.6% to under 89.2%: 0 answers, 0 in overconfident ranges</title>
<rect y="-50" width="7.80" height="50" fill-opacity="0"/>
<rect y="0.00" width="7.80" height="0.00" fill="#8793a1"/>
<rect y="0.00" width="7.80" height="0.00" fill="#c2381f"/></g>
<g class="bar" transform="translate(282.10 0)"><title>Predicted 89.2% to under 89.8%: 0 answers, 0 in overconfident ranges</title>
<rect y="-50" width="7.80" height="50" fill-opacity="0"/>
<rect y="0.00" width="7.80" height="0.00" fill="#8793a1"/>
<rect y="0.00" width="7.80" height="0.00" fill="#c2381f"/></g>
<g class="bar" transform="translate(290.90 0)"><title>Predicted 89.8% to under 90.4%: 0 answers, 0 in overconfident ranges</title>
<rect y="-50" width="7.80" height="50" fill-opacity="0"/>
<rect y="0.00" width="7.80" height="0.00" fill="#8793a1"/>
<rect y="0.00" width="7.80" height="0.00" fill="#c2381f"/></g>
<g class="bar" transform="translate(299.70 0)"><title>Predicted 90.4% to under 91%: 0 answers, 0 in overconfident ranges</title>
<rect y="-50" width="7.80" height="50" fill-opacity="0"/>
<rect y="0.00" width="7.80" height="0.00" fill="#8793a1"/>
<rect y="0.00" width="7.80" height="0.00" fill="#c2381f"/></g>
<g class="bar" transform="translate(308.50 0)"><title>Predicted 91% to under 91.6%: 0 answers, 0 in overconfident ranges</title>
<rect y="-50" width="7.80" height="50" fill-opacity="0"/>
<rect y="0.00" width="7.80" height="0.00" fill="#8793a1"/>
<rect y="0.00" width="7.80" height="0.00" fill="#c2381f"/></g>
<g class="bar" transform="translate(317.30 0)"><title>Predicted 91.6% to under 92.2%: 0 answers, 0 in overconfident ranges</title>
<rect y="-50" width="7.80" height="50" fill-opacity="0"/>
<rect y="0.00" width="7.80" height="0.00" fill="#8793a1"/>
<rect y="0.00" width="7.80" height="0.00" fill="#c2381f"/></g>
<g class="bar" transform="translate(326.10 0)"><title>Predicted 92.2% to under 92.8%: 0 answers, 0 in overconfident ranges</title>
<rect y="-50" width="7.80" height="50" fill-opacity="0"/>
<rect y="0.00" width="7.80" height="0.00" fill="#8793a1"/>
<rect y="0.00" width="7.80" height="0.00" fill="#c2381f"/></g>
<g class="bar" transform="translate(334.90 0)"><title>Predicted 92.8% to under 93.4%: 0 answers, 0 in overconfident ranges</title>
<rect y="-50" width="7.80" height="50" fill-opacity="0"/>
<rect y="0.00" width="7.80" height="0.00" fill="#8793a1"/>
<rect y="0.00" width="7.80" height="0.00" fill="#c2381f"/></g>
<g class="bar" transform="translate(343.70 0)"><title>Predicted 93.4% to under 94%: 0 answers, 0 in overconfident ranges</title>
<rect y="-50" width="7.80" height="50" fill-opacity="0"/>
<rect y="0.00" width="7.80" height="0.00" fill="#8793a1"/>
<rect y="0.00" width="7.80" height="0.00" fill="#c2381f"/></g>
<g class="bar" transform="translate(352.50 0)"><title>Predicted 94% to under 94.6%: 0 answers, 0 in overconfident ranges</title>
<rect y="-50" width="7.80" height="50" fill-opacity="0"/>
<rect y="0.00" width="7.80" height="0.00" fill="#8793a1"/>
<rect y="0.00" width="7.80" height="0.00" fill="#c2381f"/></g>
<g class="bar" transform="translate(361.30 0)"><title>Predicted 94.6% to under 95.2%: 0 answers, 0 in overconfident ranges</title>
<rect y="-50" width="7.80" height="50" fill-opacity="0"/>
<rect y="0.00" width="7.80" height="0.00" fill="#8793a1"/>
<rect y="0.00" width="7.80" height="0.00" fill="#c2381f"/></g>
<g class="bar" transform="translate(370.10 0)"><title>Predicted 95.2% to under 95.8%: 0 answers, 0 in overconfident ranges</title>
<rect y="-50" width="7.80" height="50" fill-opacity="0"/>
<rect y="0.00" width="7.80" height="0.00" fill="#8793a1"/>
<rect y="0.00" width="7.80" height="0.00" fill="#c2381f"/></g>
<g class="bar" transform="translate(378.90 0)"><title>Predicted 95.8% to under 96.4%: 0 answers, 0 in overconfident ranges</title>
<rect y="-50" width="7.80" height="50" fill-opacity="0"/>
<rect y="0.00" width="7.80" height="0.00" fill="#8793a1"/>
<rect y="0.00" width="7.80" height="0.00" fill="#c2381f"/></g>
<g class="bar" transform="translate(387.70 0)"><title>Predicted 96.4% to under 97%: 0 answers, 0 in overconfident ranges</title>
<rect y="-50" width="7.80" height="50" fill-opacity="0"/>
<rect y="0.00" width="7.80" height="0.00" fill="#8793a1"/>
<rect y="0.00" width="7.80" height="0.00" fill="#c2381f"/></g>
<g class="bar" transform="translate(396.50 0)"><title>Predicted 97% to under 97.6%: 0 answers, 0 in overconfident ranges</title>
<rect y="-50" width="7.80" height="50" fill-opacity="0"/>
<rect y="0.00" width="7.80" height="0.00" fill="#8793a1"/>
<rect y="0.00" width="7.80" height="0.00" fill="#c2381f"/></g>
<g class="bar" transform="translate(405.30 0)"><title>Predicted 97.6% to under 98.2%: 0 answers, 0 in overconfident ranges</title>
<rect y="-50" width="7.80" height="50" fill-opacity="0"/>
<rect y="0.00" width="7.80" height="0.00" fill="#8793a1"/>
<rect y="0.00" width="7.80" height="0.00" fill="#c2381f"/></g>
<g class="bar" transform="translate(414.10 0)"><title>Predicted 98.2% to under 98.8%: 0 answers, 0 in overconfident ranges</title>
<rect y="-50" width="7.80" height="50" fill-opacity="0"/>
<rect y="0.00" width="7.80" height="0.00" fill="#8793a1"/>
<rect y="0.00" width="7.80" height="0.00" fill="#c2381f"/></g>
<g class="bar" transform="translate(422.90 0)"><title>Predicted 98.8% to under 99.4%: 0 answers, 0 in overconfident ranges</title>
<rect y="-50" width="7.80" height="50" fill-opacity="0"/>
<rect y="0.00" width="7.80" height="0.00" fill="#8793a1"/>
<rect y="0.00" width="7.80" height="0.00" fill="#c2381f"/></g>
<g class="bar" transform="translate(431.70 0)"><title>Predicted 99.4% to 100%: 0 answers, 0 in overconfident ranges</title>
<rect y="-50" width="7.80" height="50" fill-opacity="0"/>
<rect y="0.00" width="7.80" height="0.00" fill="#8793a1"/>
<rect y="0.00" width="7.80" height="0.00" fill="#c2381f"/></g>

<path d="M0,0.5 H440" stroke="#e3e7eb"/>
<text class="tallest" x="140.80" y="-55" text-anchor="start" font-size="12">20 answers</text>
</g>
<g><text class="caption" y="582" font-weight="normal" fill="#1f2933">20 of 20 answers in view</text></g>
<g><text class="caption" y="612" font-weight="bold" fill="#1f2933">All answers together</text></g>
<g><text class="caption" y="632" font-weight="normal" fill="#1f2933">Mean prediction 80%, recall 80%</text></g>
<g><text class="caption" y="652" font-weight="normal" fill="#1f2933">Shortfall 0.0, give or take 3.6 for luck</text></g>
</g>
<g transform="translate(80 966)" font-size="13" fill="#5f6b78">
<text y="36">Shortfall is how many fewer answers were right than predicted, and is negative if more were. Luck is two standard deviations.</text>
<text y="54">A range is picked for doing badly, so its shortfall tends to overstate.</text>
<text y="72">The band supposes independent answers. Many answers from one learner make it too narrow.</text>
</g>
</svg>
