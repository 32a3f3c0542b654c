{
  "terms": {
    "ship": "MV Alder Bay",
    "port": "Port Merrow",
    "cranes": 4,
    "allowance_minutes": 4320,
    "daily_rate": 18500,
    "currency": "USD",
    "citations": {
      "allowance": "cl. 5",
      "demurrage": "cl. 11",
      "notice": "cl. 6",
      "holidays": "cl. 7",
      "rain": "cl. 8",
      "cranes": "cl. 9"
    }
  },
  "owner": {
    "notice": {
      "needs_berth": false,
      "turn_time_minutes": 360,
      "starts_with_loading": true
    },
    "holidays": {
      "exception": {
        "counts": 0,
        "applies_before_loading": true,
        "still_applies": false
      },
      "weekend": "sunday",
      "unless_worked": true
    },
    "rain": {
      "counts": 0,
      "applies_before_loading": false,
      "still_applies": false
    },
    "cranes": {
      "exception": {
        "counts": 0,
        "applies_before_loading": false,
        "still_applies": false
      },
      "is_pro_rata": true
    }
  },
  "charterer": {
    "notice": {
      "needs_berth": false,
      "office_hours": {
        "opens": 480,
        "closes": 1020
      },
      "turn_time_minutes": 360,
      "starts_with_loading": false
    },
    "holidays": {
      "exception": {
        "counts": 0,
        "applies_before_loading": true,
        "still_applies": false
      },
      "weekend": "sunday",
      "unless_worked": false
    },
    "rain": {
      "counts": 0,
      "applies_before_loading": true,
      "still_applies": false
    },
    "cranes": {
      "exception": {
        "counts": 0,
        "applies_before_loading": false,
        "still_applies": true
      },
      "is_pro_rata": true
    }
  },
  "log": {
    "notice": "2027-03-23 18:30",
    "berthed": "2027-03-24 16:00",
    "loading_began": "2027-03-24 19:00",
    "loading_ended": "2027-03-31 11:20",
    "spells": [
      {
        "cause": "rain",
        "from": "2027-03-24 11:00",
        "to": "2027-03-24 17:30",
        "remark": "Showers while shifting"
      },
      {
        "cause": "rain",
        "from": "2027-03-25 10:00",
        "to": "2027-03-25 13:30",
        "remark": "Hatches closed"
      },
      {
        "cause": "holiday",
        "from": "2027-03-26 00:00",
        "to": "2027-03-27 00:00",
        "remark": "Good Friday"
      },
      {
        "cause": "rain",
        "from": "2027-03-26 20:00",
        "to": "2027-03-27 02:00",
        "remark": "Heavy rain overnight"
      },
      {
        "cause": {
          "breakdown": 2
        },
        "from": "2027-03-27 09:00",
        "to": "2027-03-27 17:00",
        "remark": "Hoist wire parted"
      },
      {
        "cause": "worked",
        "from": "2027-03-28 08:00",
        "to": "2027-03-28 16:00",
        "remark": "One overtime shift"
      },
      {
        "cause": "rain",
        "from": "2027-03-29 13:00",
        "to": "2027-03-29 18:00",
        "remark": "Hatches closed"
      },
      {
        "cause": {
          "breakdown": 3
        },
        "from": "2027-03-30 06:00",
        "to": "2027-03-30 22:00",
        "remark": "Slewing motor burnt out"
      },
      {
        "cause": {
          "breakdown": 1
        },
        "from": "2027-03-30 14:00",
        "to": "2027-03-30 19:00",
        "remark": "Hydraulic leak"
      },
      {
        "cause": "rain",
        "from": "2027-03-30 17:00",
        "to": "2027-03-31 01:00",
        "remark": "Hatches closed"
      }
    ]
  }
}
