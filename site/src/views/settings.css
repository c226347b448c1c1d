.setting { display: flex; align-items: center; justify-content: space-between; font-weight: 600; }
.setting label { font: inherit; }
#limit { width: 100%; }
