<svg xmlns="http://www.w3.org/2000/svg" viewBox="0 0 1000 120" preserveAspectRatio="none" fill="#3f7d52">
  <path opacity=".14" d="M0 104 180 92l150 8 190-26 110 8 110-58 55 30 75-50 130 62v54H0z"/>
  <path opacity=".2" d="M0 112c160-22 280 2 440-10s220-52 340-36 150 14 220-6v60H0z"/>
  <path opacity=".32" d="M0 116c220-14 380 4 560-6s280-30 440-14v24H0z"/>
</svg>
