{"ts":"09:00:01","event":"charge","user":"ann","result":"ok","status":200,"ms":261}
{"ts":"09:00:04","event":"login","user":"bob"}
{"ts":"09:00:09","event":"charge","user":"bob","result":"ok","status":200,"ms":187}
{"ts":"09:00:15","event":"login","user":"ann"}
{"ts":"09:00:21","event":"charge","user":"ann","result":"ok","status":200,"ms":340}
{"ts":"09:00:26","event":"charge","user":"ann","result":"failed","status":402,"ms":3012}
{"ts":"09:00:30","event":"login","user":"cy"}
{"ts":"09:00:37","event":"charge","user":"cy","result":"ok","status":200,"ms":198}
{"ts":"09:00:41","event":"charge","user":"bob","result":"failed","status":503,"ms":2870}
{"ts":"09:00:48","event":"charge","user":"bob","result":"ok","status":200,"ms":205}
{"ts":"09:00:52","event":"login","user":"bob"}
{"ts":"09:00:55","event":"charge","user":"cy","result":"failed","status":402,"ms":2954}
