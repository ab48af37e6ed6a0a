<svg xmlns="http://www.w3.org/2000/svg" viewBox="0 0 1200 220" preserveAspectRatio="xMidYMax slice">
  <path fill="#fff" fill-opacity=".07" d="M0 220v-40l90-22 60 14 80-36 50 18 50-34 26 14 22-62 10 22 12-70 14 76 16-20 18 44 26-30 14 8 16-52 14 10 18-48 20-4 20 54 16-12 20 52 20-14 34 48 60-18 70 36 90-28 80 30 90-20 110 30 60-8v62z"/>
  <path fill="#04141f" fill-opacity=".28" d="M0 220v-16l140-16 130 14 150-30 110 16 120-10 170 26 160-16 220 18v14z"/>
</svg>
