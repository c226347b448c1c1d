.setting { display: flex; align-items: center; justify-content: space-between; font-weight: 600; }
.setting label { font: inherit; }
label.setting { width: 100%; }
#limit { width: 100%; }
