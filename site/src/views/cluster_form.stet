// The settings for the servers, and for how their price is shared out.
import ../rules/cluster { Usd, max_price, max_rating, max_spares }
import ../rules/flow { Hundredths }
import ../state { change }
import ./inputs { CountField, DecimalField, Switch }

pub view ClusterForm() {
  cluster = state.sheet.cluster

  <div class="fields">
    <DecimalField
      label="Price of a server"
      amount={Hundredths.units(cluster.monthly_price.units)}
      most={max_price.to_int(:down)}
      unit="$/month"
      on.enter={change(it => it.cluster.monthly_price = Usd.units(value.units))}
    />
    <CountField
      label="Spare servers"
      count={cluster.spares}
      least={0}
      most={max_spares}
      on.enter={change(it => it.cluster.spares = value)}
    />
    <small>"The rest have to carry everything while the spares are out of service."</small>
    <h3>"What one server offers"</h3>
    <CountField
      label="Disk"
      count={cluster.disk_gb}
      most={max_rating}
      unit="GB"
      on.enter={change(it => it.cluster.disk_gb = value)}
    />
    <CountField
      label="Fill it up to"
      count={cluster.disk_ceiling}
      most={100}
      unit="%"
      on.enter={change(it => it.cluster.disk_ceiling = value)}
    />
    <CountField
      label="Throughput"
      count={cluster.mb_per_second}
      most={max_rating}
      unit="MB/s"
      on.enter={change(it => it.cluster.mb_per_second = value)}
    />
    <CountField
      label="Load it up to"
      count={cluster.traffic_ceiling}
      most={100}
      unit="%"
      on.enter={change(it => it.cluster.traffic_ceiling = value)}
    />
    <small>
      "Throughput is writes and reads together. Leave some over for bursts within the hour."
    </small>
    <h3>"How teams are charged"</h3>
    <CountField
      label="Disk's part of the price"
      count={cluster.disk_price_percent}
      least={0}
      most={100}
      unit="%"
      on.enter={change(it => it.cluster.disk_price_percent = value)}
    />
    <label>"Traffic's part" <output>"{100 - cluster.disk_price_percent}%"</output></label>
    <Switch
      label="Charge only for what sets the count"
      is_on={cluster.charges_only_the_limit}
      on.flip={change(it => it.cluster.charges_only_the_limit = value)}
    />
    <small>
      "With this on, whichever of disk and traffic sets the count bears the whole price. If both do, or neither, the split above applies."
    </small>
  </div>
}
