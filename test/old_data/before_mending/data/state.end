
1398971707 30395 135 2 5704
